// The panels that take the commentary's place while you look back at a game.
import ./button_row { ButtonRow }
import ./game
import ./lineup { Lineup }
import ./lookback { Look }
import ./review { Review, Verdict }
import ./wording

pub view Stepper(look: Look) {
  last_step = look.contest.game.song.moves.size
  favorite = lookback.verdict?.favorite()

  <section class="panel stepper" aria-label="Looking back">
    <header>
      <div role="status">
        <h2 class={favorite?.name} tabindex="-1" autofocus>
          if favorite is some(side) { "{side.label} can force a win" } else { "Working it out…" }
        </h2>
        <p>{describe_step(look.step, last_step)}</p>
      </div>
    </header>
    <ButtonRow/>
    <div class="findings" role="status">
      if lookback.review is some(review) { <p>{describe_turn(review, look.contest.lineup)}</p> }
      if lookback.verdict is some(verdict) { <p class="marks">{describe_marks(verdict)}</p> }
    </div>
  </section>
}

fn describe_step(step: Size, last_step: Size) -> Text {
  side = game.side_of_turn(step).label
  if step == last_step { return "After all {step} notes, {side} has no move." }
  if step == 0 { return "On the empty ring, it's {side}'s move." }
  "After {step.with_noun("note", "notes")}, it's {side}'s move."
}

fn describe_marks(verdict: Verdict) -> Text {
  side = verdict.game.turn().label
  if verdict.marked.is_empty() { return "Nothing is marked, since no note wins for {side}." }
  "Marked ★ to keep the win: {wording.name_moves(verdict.marked)}."
}

fn describe_turn(review: Review, lineup: Lineup) -> Text {
  if review.turning_point() is some(step) {
    move = review.game.song.moves[step]
    side = move.note.side
    return "The turning point was {side.label}'s {wording.name_move(move)}.{name_sides(lineup)}"
  }

  winner = review.game.turn().other()
  "{winner.label} never gave {winner.other().label} a chance.{name_sides(lineup)}"
}

fn name_sides(lineup: Lineup) -> Text {
  if lineup.rival is none { "" } else { " You were {lineup.your_side.label}." }
}

pub view NoteList(look: Look) {
  <section class="panel">
    <ol class="note-list" aria-label="The notes in order">
      for step, move in look.contest.game.song.moves key step {
        <li>
          <button
            class="plain {move.note.side.name}"
            class.to-come={step >= look.step}
            aria-current={if step == look.step { "step" } else { "false" }}
            on.click={lookback.go_to(step)}
          >
            "{move.note.name} {move.beat + 1}"
            if lookback.review is some(review) and review.is_slip(step) {
              <small>
                if review.turning_point() == step { " last slip" } else { " slip" }
              </small>
            }
          </button>
        </li>
      }
    </ol>
    <p class="caption">"Press a note to go to just before it. A slip gave away a forced win."</p>
  </section>
}
