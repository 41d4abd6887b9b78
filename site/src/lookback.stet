// Looking back at a finished game, one note at a time. Nothing here is saved.
import ./background
import ./concert
import ./game { Game }
import ./review { Review, Verdict }
import ./shelf { Contest }
import ./singing

const pause = 20ms

// `step` is how many of the game's notes are showing.
pub data Look { contest: Contest, step: Size } where step <= contest.game.song.moves.size

pub var look: Look? = none

// This is none until the whole game has been worked out.
pub var review: Review? = none

var has_stepped = false

pub live is_open = @look is not none
pub live game: Game? = @look.map(it => it.contest.game.as_of(it.step))

pub live verdict: Verdict? = if @review is some(it) and @look is some(now) {
  it.verdicts[now.step]
} else {
  none
}

pub fn open(contest: Contest) {
  claim never uses Storage

  if contest.game.winner() is none { return }
  concert.hush()
  @look = Look { contest, step: contest.game.song.moves.size }
  @review = none
  @has_stepped = false
  work_out(contest.game)

  // On a phone, the button may have been below the ring and out of sight.
  Window.scroll("html", 0, 0)
}

action work_out(finished: Game) {
  restart if running

  var verdicts = List<Verdict>(), has_worker = true
  for step in 0..=finished.song.moves.size {
    position = finished.as_of(step)
    from_worker = if has_worker { await background.ask(() => Verdict(position)) } else { none }

    // Once the worker has let us down, the page does each step itself, and takes presses in
    // between.
    has_worker = from_worker is not none
    if not has_worker { await sleep(pause) }
    verdicts.push(from_worker else Verdict(position))
  }

  found = Review(finished, verdicts)
  if not @has_stepped { go_to(found.turning_point() else 0) }
  @review = found
}

pub fn close() {
  work_out.stop()
  @look = none
  @review = none
}

pub fn go_to(step: Size) {
  claim never uses Storage

  concert.hush()
  @look = @look.map(it => Look { ..it, step })
  @has_stepped = true
}

pub fn earlier() {
  claim never uses Storage

  if @look?.step is some(step) and step > 0 { go_to(step - 1) }
}

pub fn later() {
  claim never uses Storage

  Look { contest, step } = @look else return
  move = contest.game.song.moves.get(step) else return
  go_to(step + 1)
  singing.sing_arrival(move)
}

pub fn leave() {
  claim never uses Storage

  concert.hush()
  close()
  Window.focus("look-back")
}
