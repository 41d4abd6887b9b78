// One side's three notes, and how many legal moves it has left.
import icons { Icon }
import ./chart { Side }
import ./holding
import ./session

pub view Hand(side: Side) {
  live choices = session.shown.song.choices(side)
  live is_up = session.shown.winner() is none and session.shown.turn() == side
  live can_choose = @is_up and session.can_move

  <section class="panel hand {side.name}" class.up={@is_up} aria-label="{side.label}'s notes">
    <header>
      <Icon name={if side == :sun { icons.sun } else { icons.moon }}/>
      <h2>{session.lineup.name(side)}</h2>
      <span class="left">"{@choices.size.with_noun("petal", "petals")} left"</span>
    </header>
    <div class="notes">
      for note in side.notes() {
        places = @choices.count(move => move.note == note)
        <button
          aria-label="Choose {note.name}"
          aria-pressed={@can_choose and holding.note == note}
          disabled={not @can_choose or places == 0}
          on.click={holding.choose(note)}
        >
          <b>{note.name}</b>
          <small>{places.with_noun("beat", "beats")}</small>
        </button>
      }
    </div>
  </section>
}
