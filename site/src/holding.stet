// Each side keeps hold of the note that it last chose.
import ./chart { Note }
import ./concert
import ./remarks
import ./score
import ./session

var sun_note = Note.do
var moon_note = Note.re

// The note that a press on a lily would place.
pub live note = playable(if session.turn == :sun { @sun_note } else { @moon_note })

// Nobody is left holding a note that fits nowhere, if they have another that does.
fn playable(wanted: Note) -> Note {
  notes = session.current.song.choices(wanted.side).map(move => move.note)
  if notes.has(wanted) { wanted } else { notes.first() else wanted }
}

pub fn hold(note: Note) {
  if note.side == :sun { @sun_note = note } else { @moon_note = note }
}

// A person has pressed one of their notes, or its key.
pub fn choose(note: Note) {
  if not session.can_move or playable(note) != note { return }
  hold(note)
  remarks.clear()
  concert.perform(score.single(note))
}
