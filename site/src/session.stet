// The game that's being played on this page, and all that the players can do to it.
import worker
import widgets/toasts
import ./chart { Note, Side }
import ./concert
import ./game { Game, OutOfTurn }
import ./keeping
import ./notation
import ./rival { Rival }
import ./round { Beat }
import ./score
import ./setup { Setup }
import ./shelf { Shelf }
import ./song { Conflict, Move }

// The rival leaves time for the last note to be heard.
const thinking_time = 1500ms

// A worker's script is fetched when it's first needed, and the connection may have stalled by then.
const worker_time_limit = 3s

pub var setup = Setup {}
pub var current = Game(@setup.spacing)
pub var refusal: Conflict? = none
pub var hint: Move? = none

// A guest is hearing a round that came in a link, which is never saved over their own game.
pub var is_guest = false

// Each side keeps hold of the note that it last chose.
var sun_note = Note.do
var moon_note = Note.re

pub live turn = @current.turn()
pub live winner = @current.winner()
pub live held_note = playable(if @turn == :sun { @sun_note } else { @moon_note })
pub live can_move = @winner is none and @setup.rival_on(@turn) is none
pub live can_listen = not @current.song.moves.is_empty()

pub live can_bring_back = not @is_guest and keeping.shelf.last is not none

pub live can_undo =
  not @is_guest and @current.song.moves.any(move => move.note.side == @side_to_undo)

live side_to_undo = if @setup.rival is none { @turn.other() } else { @setup.your_side }

// Nobody is left holding a note that fits nowhere, if they have another that does.
fn playable(wanted: Note) -> Note {
  notes = @current.song.choices(wanted.side).map(move => move.note)
  if notes.has(wanted) { wanted } else { notes.first() else wanted }
}

fn clear_remarks() {
  @refusal = none
  @hint = none
}

task arrive {
  (@setup, @current) = (keeping.shelf.current.setup, keeping.shelf.current.game)
  text = keeping.linked_text() else return
  if notation.read(text) is some(sent) and sent.winner() is not none {
    (@setup, @current) = (Setup { rival: none, spacing: sent.song.spacing }, sent)
    @is_guest = true
  } else {
    toasts.show("That link doesn't hold a finished round.", kind: :warning)
    keeping.forget_link()
  }
}

// Puts another game on the lake, in place of this one and all that's being said or sung about it.
fn switch_to(next: Shelf) {
  (@setup, @current) = (next.current.setup, next.current.game)
  keeping.save(next)
  clear_remarks()
  concert.hush()
  if @is_guest { keeping.forget_link() }
  @is_guest = false
}

pub fn start(chosen: Setup) { switch_to(keeping.shelf.after_new_game(chosen)) }

pub fn play_again() { start(@setup.for_rematch()) }

pub fn bring_back() { switch_to(keeping.shelf.after_last_game()) }

pub fn go_home() { switch_to(keeping.shelf) }

pub fn undo() {
  if not @can_undo { return }
  var earlier = copy @current
  earlier.take_back(@side_to_undo)
  switch_to(keeping.shelf.continued(earlier))
}

pub action suggest() {
  restart if running

  asked_about = copy @current
  move = await think(:loon) else return
  if @current != asked_about or not @can_move { return }
  hold(move.note)
  @hint = move
}

task answer {
  restart on @current, @setup

  rival = @setup.rival_on(@turn) else return
  await sleep(thinking_time)
  move = await think(rival) else return
  await until concert.round_tick is none
  attempt(move)
}

// A deep search would stall the picture, so it's done in a worker if there is one.
fn think(rival: Rival) -> Move? {
  (position, seed) = (copy @current, Random.below(1_000_000))
  from_worker = await race(
    () => await worker.run(() => rival.choose(position, seed)),
    () => {
      await sleep(worker_time_limit)
      none
    },
  )

  from_worker else rival.choose(position, seed)
}

pub fn hold(note: Note) {
  if not @can_move or playable(note) != note { return }
  if note.side == :sun { @sun_note = note } else { @moon_note = note }
  clear_remarks()
  concert.perform(score.single(note))
}

pub fn place(beat: Beat) {
  if @can_move { attempt(Move { beat, note: @held_note }) }
}

fn attempt(move: Move) {
  clear_remarks()
  @current.play(move) catch error {
    match error {
      Conflict(conflict) => return refuse(conflict)
      OutOfTurn(_) => panic("a side played the other's note")
    }
  }

  keeping.save(keeping.shelf.continued(@current))
  if @winner is none { concert.perform(score.arrival(@current.song, move)) } else { sing_round() }
}

fn refuse(conflict: Conflict) {
  @refusal = conflict
  concert.perform(score.refusal(@current.song.spacing, conflict))
}

pub fn toggle_listening() {
  if not @can_listen { return }
  if concert.round_tick is none { sing_round() } else { concert.hush() }
}

pub fn sing_round() {
  clear_remarks()
  occasion: concert.Occasion = if @winner is none { :rehearsal } else { :finale }
  concert.perform(score.whole_round(@current.song, occasion.laps), occasion: occasion)
}
