// The panels that take the commentary's place while you look back at a game.
import ./game
import ./lookback { Look }
import ./session

pub view LookBackButton() {
  <button id="look-back" class="small" on.click={session.look_back()}>"Look back"</button>
}

pub view Stepper(look: Look) {
  last_step = look.contest.game.song.moves.size

  <section class="panel stepper" aria-label="Looking back">
    <header>
      <div role="status">
        <h2 tabindex="-1" autofocus>"Looking back"</h2>
        <p>{describe_step(look.step, last_step)}</p>
      </div>
      <button class="small" on.click={lookback.leave()}>"Done"</button>
    </header>
    <div class="actions">
      // At the ends these aren't `disabled`, which would drop the keyboard's focus.
      <button class="small" aria-disabled={look.step == 0} on.click={lookback.earlier()}>
        "Earlier"
      </button>
      <button class="small" aria-disabled={look.step == last_step} on.click={lookback.later()}>
        "Later"
      </button>
      if session.can_bring_back {
        <button class="small" on.click={session.bring_back()}>"Last game"</button>
      }
    </div>
  </section>
}

fn describe_step(step: Size, last_step: Size) -> Text {
  side = game.side_of_turn(step).label
  if step == last_step { return "After all {step} notes, {side} has no move." }
  if step == 0 { return "On the empty ring, it's {side}'s move." }
  "After {step.with_noun("note", "notes")}, it's {side}'s move."
}

pub view NoteList(look: Look) {
  <section class="panel">
    <ol class="note-list" aria-label="The notes in order. Choose one to go to just before it.">
      for step, move in look.contest.game.song.moves key step {
        <li>
          <button
            class="plain {move.note.side.name}"
            class.to-come={step >= look.step}
            aria-current={if step == look.step { "step" } else { "false" }}
            on.click={lookback.go_to(step)}
          >
            "{move.note.name} {move.beat + 1}"
          </button>
        </li>
      }
    </ol>
  </section>
}
