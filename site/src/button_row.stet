// The row of buttons in the commentary and in Look back. button_row.css gives each its column, by
// its class.
import ./hints
import ./lookback { Look }
import ./playing
import ./session
import ./share { ShareButton }
import ./singing

pub view ButtonRow() {
  <div class="button-row">
    if lookback.look is some(look) {
      <LookingButtons look={look}/>
    } else if session.is_guest {
      <GuestButtons/>
    } else {
      <GameButtons/>
    }
    if playing.can_bring_back {
      <button class="small last-game" on.click={playing.bring_back()}>"Last game"</button>
    }
  </div>
}

view GameButtons() {
  if session.winner is none {
    <button class="small hint" disabled={not session.can_move} on.click={hints.suggest()}>
      "Hint"
    </button>
  } else {
    <LookBackButton/>
    <button class="small primary play-again" on.click={playing.play_again()}>"Play again"</button>
  }
  <button class="small undo" disabled={not playing.can_undo} on.click={playing.undo()}>
    "Undo"
  </button>
  if session.winner is not none { <ShareButton class="small share"/> }
}

view GuestButtons() {
  <LookBackButton/>
  <button class="small primary hear-it" on.click={singing.sing_round()}>"Hear it"</button>
  <button class="small play-your-own" on.click={playing.go_home()}>"Play your own"</button>
}

view LookBackButton() {
  <button id="look-back" class="small look-back" on.click={lookback.open(session.showing)}>
    "Look back"
  </button>
}

view LookingButtons(look: Look) {
  is_at_end = look.step == look.contest.game.song.moves.size

  <button class="small done" on.click={lookback.leave()}>"Done"</button>

  // At the ends these aren't `disabled`, which would drop the keyboard's focus.
  <button class="small earlier" aria-disabled={look.step == 0} on.click={lookback.earlier()}>
    "Earlier"
  </button>
  <button class="small later" aria-disabled={is_at_end} on.click={lookback.later()}>"Later"</button>
  if not is_at_end {
    <button
      class="small primary try-from-here"
      on.click={playing.start(look.contest.tried_from(look.step))}
    >
      "Try from here"
    </button>
  }
}
