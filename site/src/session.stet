// The game that's being played on this page, and all that the players can do to it.
import ./background
import ./concert
import ./game { OutOfTurn }
import ./holding
import ./keeping
import ./links
import ./lookback
import ./remarks
import ./round { Beat, Water }
import ./shelf { Contest, Shelf }
import ./singing
import ./song { Conflict, Move }

pub live showing = links.shared_round else keeping.shelf.current

pub live lineup = @showing.lineup
pub live current = @showing.game
pub live water = @current.song.water

// What's on the ring, which is an earlier step of the game while you look back.
pub live shown = lookback.game else @current

pub live is_guest = links.shared_round is not none
pub live turn = @current.turn()
pub live winner = @current.winner()
pub live can_move = @winner is none and @lineup.rival_on(@turn) is none
pub live can_bring_back = not @is_guest and keeping.shelf.last is not none

pub live can_undo = not @is_guest
  and not lookback.is_open
  and @current.song.moves.any(move => move.note.side == @side_to_undo)

live side_to_undo = if @lineup.rival is none { @turn.other() } else { @lineup.your_side }

// The game has been changed, so all that was about the old one ends.
fn fall_quiet() {
  lookback.close()
  suggest.stop()
  remarks.clear()
  concert.hush()
}

// Another tab has changed the game.
pub fn follow() {
  if not @is_guest { fall_quiet() }
}

// Puts the saved game on the lake, and drops all that's being said or sung.
fn show_own_game() {
  fall_quiet()
  links.leave_shared_round()
}

fn switch_to(next: Shelf) {
  if keeping.save(next, keeping.new_seed()) { show_own_game() }
}

// A new game or a try is wanted whatever has been played meanwhile, so it replaces the newest.
pub fn start(take next: Contest) {
  keeping.catch_up()
  switch_to(keeping.shelf.after_starting(next))
}

pub fn play_again() { switch_to(keeping.shelf.after_starting(@showing.rematch())) }

pub fn bring_back() { switch_to(keeping.shelf.after_last_game()) }

pub fn go_home() {
  keeping.catch_up()
  show_own_game()
}

pub fn look_back() {
  if @winner is not none { lookback.open(@showing) }
}

pub fn undo() {
  if not @can_undo { return }
  var earlier = copy @current
  earlier.take_back(@side_to_undo)
  switch_to(keeping.shelf.continued(earlier))
}

pub fn change_water(water: Water) {
  // A tab that has missed a save mustn't refuse a water for notes that may have gone.
  had_missed_a_save = keeping.catch_up()
  if had_missed_a_save or not @can_move or water == @water { return }
  next = keeping.shelf.after_changing_water(water) catch conflict {
    return remarks.make(:refused_water(water, conflict))
  }

  if not keeping.save(next, keeping.new_seed()) { return }
  fall_quiet()
  if @winner is not none { singing.sing_round() }
}

pub action suggest() {
  restart if running

  if keeping.catch_up() { return }
  asked_about = copy @current
  move = await background.think(:loon, asked_about, keeping.new_seed()) else return

  // A save may have been missed while Loon thought, too.
  if keeping.catch_up() { return }
  if @current != asked_about or not @can_move { return }
  holding.hold(move.note)
  remarks.make(:hint(move))
}

pub fn place(beat: Beat) {
  // In a tab that has missed a save, any lily only brings it up to date.
  if keeping.catch_up() { return }
  if @can_move {
    attempt(Move { beat, note: holding.note }, keeping.new_seed())
  }
}

pub fn attempt(move: Move, next_seed: Int) {
  remarks.clear()
  var game = copy @current
  game.play(move) catch error {
    match error {
      Conflict(conflict) => return remarks.make(:refused_note(conflict))
      OutOfTurn(_) => panic("a side played the other's note")
    }
  }

  if keeping.save(keeping.shelf.continued(game), next_seed) { singing.sing_arrival(move) }
}
