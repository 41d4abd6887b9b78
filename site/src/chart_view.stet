// The chart as the players see it. It's drawn from the same functions that judge their moves.
import ./chart { Note, can_leap, can_pair }
import ./concert
import ./remarks
import ./score { Tone }

table Half | title: Str | joiner: Str | rule: Str {
  pairs    | "Pairs"    | "with"      | "Beats on one thread are sung at once. Notes one step apart clash."
  leaps    | "Leaps"    | "then"      | "From one beat to the next, the tune moves by one step or two."
}

fn Half.allows(self, a: Note, b: Note) -> Bool {
  if self == :pairs { can_pair(a, b) } else { can_leap(a, b) }
}

fn Half.example(self, a: Note, b: Note) -> List<Tone> {
  if self == :pairs { score.pair(a, b) } else { score.leap(a, b) }
}

// Whether this square is the reason why a note or a water has just been refused.
fn Half.is_at_fault(self, row: Note, column: Note) -> Bool {
  conflict = remarks.conflict else return false
  (first, second) = conflict.in_sung_order()
  if first.note != row or second.note != column { return false }
  if self == :pairs { conflict.trouble == :clash } else { conflict.trouble is :leap | :repeat }
}

pub view Chart() {
  for half in Half.all {
    <section class="panel {half.name}">
      <h2>{half.title}</h2>
      <p>{half.rule}</p>
      <Grid half={half}/>
    </section>
  }
}

view Grid(half: Half) {
  <table aria-label={half.title}>
    <thead>
      <tr>
        <td></td>
        for note in Note.all { <th scope="col" class={note.side.name}>{note.name}</th> }
      </tr>
    </thead>
    <tbody>
      for row in Note.all {
        <tr>
          <th scope="row" class={row.side.name}>{row.name}</th>
          for column in Note.all {
            <td><Square half={half} row={row} column={column}/></td>
          }
        </tr>
      }
    </tbody>
  </table>
}

view Square(half: Half, row: Note, column: Note) {
  live is_allowed = half.allows(row, column)
  live verdict = if @is_allowed { "allowed" } else { "not allowed" }

  <button
    class="plain square"
    class.allowed={@is_allowed}
    class.at-fault={half.is_at_fault(row, column)}
    aria-label="{row.name} {half.joiner} {column.name}: {@verdict}"
    on.click={concert.perform(half.example(row, column))}
  >
    if @is_allowed { "✓" } else { "×" }
  </button>
}
