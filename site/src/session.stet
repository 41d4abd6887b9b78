// The game that's being played on this page, and all that the players can do to it.
import ./background
import ./concert
import ./game { OutOfTurn }
import ./holding
import ./keeping
import ./links
import ./lookback
import ./remarks
import ./rival { Rival }
import ./round { Beat, Water }
import ./score
import ./shelf { Contest, Shelf }
import ./song { Conflict, Move }

// The rival leaves time for the last note to be heard.
const thinking_time = 1500ms

// The tab that moved gets this long to answer, so that it's the one that sings. It may have closed.
const head_start = 1s

// Whether the latest change to the game was made in another tab.
var is_following = false

live showing = links.shared_round else keeping.shelf.current

pub live lineup = @showing.lineup
pub live current = @showing.game
pub live water = @current.song.water

// What's on the ring, which is an earlier step of the game while you look back.
pub live shown = lookback.game else @current

pub live is_guest = links.shared_round is not none
pub live turn = @current.turn()
pub live winner = @current.winner()
pub live can_move = @winner is none and @lineup.rival_on(@turn) is none
pub live can_listen = not @shown.song.moves.is_empty()

pub live can_bring_back = not @is_guest and keeping.shelf.last is not none

pub live can_undo = not @is_guest
  and not lookback.is_open
  and @current.song.moves.any(move => move.note.side == @side_to_undo)

live side_to_undo = if @lineup.rival is none { @turn.other() } else { @lineup.your_side }

// The game has been changed, so all that was about the old one ends.
fn fall_quiet() {
  lookback.close()
  suggest.stop()
  remarks.clear()
  concert.hush()
}

// Another tab has changed the game.
pub fn follow() {
  @is_following = true
  if not @is_guest { fall_quiet() }
}

fn save(next: Shelf, next_seed: Int) -> Bool {
  is_saved = keeping.save(next, next_seed)
  @is_following = not is_saved
  is_saved
}

// Puts the saved game on the lake, and drops all that's being said or sung.
fn show_own_game() {
  fall_quiet()
  links.leave_shared_round()
}

fn switch_to(next: Shelf) {
  if save(next, new_seed()) { show_own_game() }
}

// A new game or a try is wanted whatever has been played meanwhile, so it replaces the newest.
pub fn start(take next: Contest) {
  keeping.catch_up()
  switch_to(keeping.shelf.after_starting(next))
}

pub fn play_again() { switch_to(keeping.shelf.after_starting(@showing.rematch())) }

pub fn bring_back() { switch_to(keeping.shelf.after_last_game()) }

pub fn go_home() {
  keeping.catch_up()
  show_own_game()
}

pub fn look_back() {
  if @winner is not none { lookback.open(@showing) }
}

pub fn undo() {
  if not @can_undo { return }
  var earlier = copy @current
  earlier.take_back(@side_to_undo)
  switch_to(keeping.shelf.continued(earlier))
}

pub fn change_water(water: Water) {
  // A tab that has missed a save mustn't refuse a water for notes that may have gone.
  had_missed_a_save = keeping.catch_up()
  if had_missed_a_save or not @can_move or water == @water { return }
  next = keeping.shelf.after_changing_water(water) catch conflict {
    return remarks.make(:refused_water(water, conflict))
  }

  if not save(next, new_seed()) { return }
  fall_quiet()
  if @winner is not none { sing_round() }
}

pub action suggest() {
  restart if running

  if keeping.catch_up() { return }
  asked_about = copy @current
  move = await think(:loon, new_seed()) else return

  // A save may have been missed while Loon thought, too.
  if keeping.catch_up() { return }
  if @current != asked_about or not @can_move { return }
  holding.hold(move.note)
  remarks.make(:hint(move))
}

task answer {
  restart on @showing, keeping.seed, keeping.requests_to_wait

  rival = @lineup.rival_on(@turn) else return
  await sleep(if @is_following { thinking_time + head_start } else { thinking_time })
  move = await think(rival, keeping.seed) else return
  await until concert.round_tick is none
  if not keeping.catch_up() { attempt(move, keeping.seed) }
}

// The rival doesn't interrupt the round from another tab either. This asks again at every tick, so
// the wait ends soon after this tab is closed.
task delay_other_answers {
  run while concert.round_tick is not none and not @is_following
  restart on concert.round_tick

  if @lineup.rival_on(@turn) is not none and @winner is none { keeping.ask_others_to_wait() }
}

fn new_seed() -> Int { Random.below(1_000_000) }

fn think(rival: Rival, seed: Int) -> Move? {
  position = copy @current
  (await background.ask(() => rival.choose(position, seed))) else rival.choose(position, seed)
}

pub fn place(beat: Beat) {
  // In a tab that has missed a save, any lily only brings it up to date.
  if keeping.catch_up() { return }
  if @can_move { attempt(Move { beat, note: holding.note }, new_seed()) }
}

fn attempt(move: Move, next_seed: Int) {
  remarks.clear()
  var game = copy @current
  game.play(move) catch error {
    match error {
      Conflict(conflict) => return remarks.make(:refused_note(conflict))
      OutOfTurn(_) => panic("a side played the other's note")
    }
  }

  if save(keeping.shelf.continued(game), next_seed) { sing_arrival(move) }
}

pub fn sing_arrival(move: Move) {
  if @shown.winner() is none {
    concert.perform(score.arrival(@shown.song, move))
  } else {
    sing_round()
  }
}

pub fn toggle_listening() {
  if not @can_listen { return }
  if concert.round_tick is none { sing_round() } else { concert.hush() }
}

pub fn sing_round() {
  remarks.clear()
  occasion: concert.Occasion = if @shown.winner() is none { :rehearsal } else { :finale }
  concert.perform(score.whole_round(@shown.song, occasion.laps), occasion: occasion)
}
