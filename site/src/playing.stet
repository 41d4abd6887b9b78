// All that the players can do to the game. keeping.catch_up says how each deals with a missed save.
import ./concert
import ./game { OutOfTurn }
import ./hints
import ./holding
import ./keeping
import ./links
import ./lookback
import ./remarks
import ./round { Beat, Water }
import ./session
import ./shelf { Contest, Shelf }
import ./singing
import ./song { Conflict, Move }

pub live can_bring_back = not session.is_guest and keeping.shelf.last is not none

pub live can_undo = not session.is_guest
  and not lookback.is_open
  and session.current.song.moves.any(move => move.note.side == @side_to_undo)

live side_to_undo = if session.lineup.rival is none {
  session.turn.other()
} else {
  session.lineup.your_side
}

// Ends all that was about the game as it stood.
fn clear_the_lake() {
  lookback.close()
  hints.suggest.stop()
  remarks.clear()
  concert.hush()
}

// Returns false, and changes nothing, if another tab has just saved.
fn save_and_clear(next: Shelf) -> ignorable Bool {
  is_saved = keeping.save(next, keeping.new_seed())
  if is_saved { clear_the_lake() }
  is_saved
}

// Another tab has changed the game.
pub fn follow() {
  if not session.is_guest { clear_the_lake() }
}

// Begins a new game, or a try.
pub fn start(take next: Contest) {
  keeping.catch_up()
  if save_and_clear(keeping.shelf.after_starting(next)) { links.leave_shared_round() }
}

pub fn go_home() {
  keeping.catch_up()
  clear_the_lake()
  links.leave_shared_round()
}

pub fn play_again() {
  if keeping.catch_up() { return }
  save_and_clear(keeping.shelf.after_starting(session.showing.rematch()))
}

pub fn bring_back() {
  if keeping.catch_up() { return }
  save_and_clear(keeping.shelf.after_last_game())
}

pub fn undo() {
  if not @can_undo or keeping.catch_up() { return }
  var earlier = copy session.current
  earlier.take_back(@side_to_undo)
  save_and_clear(keeping.shelf.continued(earlier))
}

pub fn change_water(water: Water) {
  if keeping.catch_up() or not session.can_move or water == session.water { return }
  next = keeping.shelf.after_changing_water(water) catch conflict {
    return remarks.make(:refused_water(water, conflict))
  }

  if save_and_clear(next) and session.winner is not none { singing.sing_round() }
}

pub fn place(beat: Beat) {
  if keeping.catch_up() or not session.can_move { return }
  attempt(Move { beat, note: holding.note }, keeping.new_seed())
}

// Places a person's note or a rival's, or refuses it.
pub fn attempt(move: Move, next_seed: Int) {
  remarks.clear()
  var game = copy session.current
  game.play(move) catch error {
    match error {
      Conflict(conflict) => return remarks.make(:refused_note(conflict))
      OutOfTurn(_) => panic("a side played the other's note")
    }
  }

  if keeping.save(keeping.shelf.continued(game), next_seed) { singing.sing_arrival(move) }
}
