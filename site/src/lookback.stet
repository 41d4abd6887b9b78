// Looking back at a finished game, one note at a time. Nothing here is saved.
import ./concert
import ./game { Game }
import ./session
import ./shelf { Contest }

// `step` is how many of the game's notes are showing.
pub data Look { contest: Contest, step: Size } where step <= contest.game.song.moves.size

pub var look: Look? = none

pub live is_open = @look is not none
pub live game: Game? = @look.map(it => it.contest.game.as_of(it.step))

pub fn open(contest: Contest) {
  concert.hush()
  @look = Look { contest, step: contest.game.song.moves.size }
}

pub fn close() { @look = none }

pub fn go_to(step: Size) {
  concert.hush()
  @look = @look.map(it => Look { ..it, step })
}

pub fn earlier() {
  if @look?.step is some(step) and step > 0 { go_to(step - 1) }
}

pub fn later() {
  Look { contest, step } = @look else return
  move = contest.game.song.moves.get(step) else return
  go_to(step + 1)
  session.sing_arrival(move)
}

pub fn leave() {
  concert.hush()
  close()
  Window.focus("look-back")
}
