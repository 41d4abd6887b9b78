// Everything that the page sings, written out as who sings which note, and when.
import ./chart { Note, is_harsh }
import ./round { Beat, Spacing, Voice, beat_count }
import ./song { Conflict, Move, Song }

pub const tick_ms = 420

// `beat` is where on the ring the note is sung. It's none for a note that's only being tried out.
pub data Tone { voice: Voice, note: Note, beat: Beat? = none, start: Int, end: Int }

// The third voice is a low one, and sings an octave below the others.
pub fn Tone.semitones(self) -> Int {
  @note.semitones - (if @voice == :third { 12 } else { 0 })
}

pub fn Tone.sounds_at(self, tick: Int) -> Bool { @start <= tick < @end }

// The whole round, in which each voice comes in at its own time and goes round `laps` times.
pub fn whole_round(song: Song, laps: u8) -> List<Tone> {
  claim every tone in result { is_from(song, tone) }

  // Nobody ever hears a harsh interval, on any lap or between laps.
  claim every a in result {
    every b in result {
      if a.start < b.end and b.start < a.end { not is_harsh(a.semitones() - b.semitones()) }
    }
  }

  var tones = List<Tone>()
  for voice in Voice.all {
    entry: Int = song.spacing.entry(voice)
    for tick in entry..entry + beat_count * Int(laps) {
      beat = song.spacing.beat_at(voice, tick)
      note = song.note_at(beat) else continue
      tones.push(Tone { voice, note, beat, start: tick, end: tick + 1 })
    }
  }

  tones
}

// The tone lasts one tick, and is the song's note for the beat that its voice has reached.
pub spec fn is_from(song: Song, tone: Tone) -> Bool {
  tone.end == tone.start + 1
    and song.moves.has(Move { beat: song.spacing.beat_at(tone.voice, tone.start), note: tone.note })
}

pub fn single(note: Note) -> List<Tone> { [Tone { voice: :first, note, start: 0, end: 1 }] }

// The first voice sings a new note, and the others join in with what they have at that moment.
pub fn arrival(song: Song, move: Move) -> List<Tone> {
  Voice.all.filter_map(voice => {
    beat = song.spacing.beat_at(voice, move.beat)
    start = if voice == :first { 0 } else { 1 }
    some(Tone { voice, note: try song.note_at(beat), beat, start, end: 3 })
  })
}

// Two notes, one after the other and then both at once.
fn together(a: Tone, b: Tone) -> List<Tone> {
  [a, b, Tone { ..a, start: 2, end: 5 }, Tone { ..b, start: 2, end: 5 }]
}

pub fn leap(from: Note, to: Note) -> List<Tone> {
  single(from) + [Tone { voice: :first, note: to, start: 1, end: 2 }]
}

pub fn pair(a: Note, b: Note) -> List<Tone> {
  together(
    Tone { voice: :first, note: a, start: 0, end: 1 },
    Tone { voice: :second, note: b, start: 1, end: 2 },
  )
}

// A refused note, and the one in its way. A clash is sung by the two voices that would meet in it.
pub fn refusal(spacing: Spacing, conflict: Conflict) -> List<Tone> {
  claim any tone in result { sings(tone, conflict.tried) }
  claim any tone in result { sings(tone, conflict.placed) }
  claim every tone in result { sings(tone, conflict.tried) or sings(tone, conflict.placed) }

  // Neighbors are sung in the order that the tune would have them.
  (tried, placed) = (conflict.tried, conflict.placed)
  (a, b) = if round.wrap(placed.beat + 1) == tried.beat { (placed, tried) } else { (tried, placed) }
  (one, other) = spacing.voices_on(a.beat, b.beat) else (Voice.first, Voice.first)
  lead = Tone { voice: one, note: a.note, beat: a.beat, start: 0, end: 1 }
  reply = Tone { voice: other, note: b.note, beat: b.beat, start: 1, end: 2 }
  if conflict.trouble == :clash { together(lead, reply) } else { [lead, reply] }
}

pub spec fn sings(tone: Tone, move: Move) -> Bool {
  tone.note == move.note and tone.beat == move.beat
}
