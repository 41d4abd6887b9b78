// Everything that the page sings, written out as who sings which note, and when.
import ./chart { Note, is_harsh }
import ./round { Beat, Voice, Water, beat_count }
import ./song { Conflict, Move, Song, is_the_trouble }

pub const tick_ms = 420

// `beat` is where on the ring the note is sung. It's none for a note that's only being tried out.
pub data Tone { voice: Voice, note: Note, beat: Beat? = none, start: Int, end: Int }

// The third voice is a low one, and sings an octave below the others.
pub fn Tone.semitones(self) -> Int {
  @note.semitones - (if @voice == :third { 12 } else { 0 })
}

pub fn Tone.sounds_at(self, tick: Int) -> Bool { @start <= tick < @end }

pub spec fn sings(tone: Tone, move: Move) -> Bool {
  tone.note == move.note and tone.beat == move.beat
}

pub spec fn overlap(a: Tone, b: Tone) -> Bool { a.start < b.end and b.start < a.end }

// Every tone lasts a tick or more, and no voice has two at once.
pub spec fn is_singable(tones: [Tone]) -> Bool {
  every i, a in tones {
    0 <= a.start < a.end
      and every j, b in tones { i == j or a.voice != b.voice or not overlap(a, b) }
  }
}

pub spec fn has_harsh_moment(tones: [Tone]) -> Bool {
  any a in tones {
    any b in tones { overlap(a, b) and is_harsh(a.semitones() - b.semitones()) }
  }
}

// The whole round, in which each voice comes in at its own time and goes round `laps` times.
pub fn whole_round(song: Song, laps: u8) -> List<Tone> {
  claim never panics
  claim terminates
  claim every tone in result { is_from(song, tone) }

  // Every voice sings every note on every lap, and is silent before and after its laps.
  claim every voice: Voice {
    has_part(result, song, voice, song.water.entry(voice) + 16 * laps)
  }

  claim every tone in result { 0 <= tone.start - song.water.entry(tone.voice) < 16 * laps }
  claim is_singable(result)

  // Nobody ever hears a harsh interval, on any lap or between laps.
  claim not has_harsh_moment(result)

  var tones = List<Tone>()
  for done, voice in Voice.all {
    invariant is_singable(tones) and has_first_parts(tones, song, laps, done)
    invariant every tone in tones { Int(tone.voice) < done }

    entry: Int = song.water.entry(voice)
    for tick in entry..entry + beat_count * Int(laps) {
      invariant is_singable(tones) and has_first_parts(tones, song, laps, done)
      invariant has_part(tones, song, voice, tick)
      invariant every tone in tones {
        Int(tone.voice) < done or (tone.voice == voice and tone.end <= tick)
      }

      beat = song.water.beat_at(voice, tick)
      note = song.note_at(beat) else continue
      tones.push(Tone { voice, note, beat, start: tick, end: tick + 1 })
    }
  }

  tones
}

// The voice sings every note of the song, each time that it comes round to it before `until`.
pub spec fn has_part(tones: [Tone], song: Song, voice: Voice, until: Int) -> Bool {
  every tick in Int(song.water.entry(voice))..until {
    every move in song.moves {
      if move.beat == (tick - song.water.entry(voice)) % 16 {
        any tone in tones {
          tone.voice == voice and tone.start == tick and sings(tone, move)
        }
      }
    }
  }
}

spec fn has_first_parts(tones: [Tone], song: Song, laps: u8, count: Int) -> Bool {
  every voice: Voice {
    if Int(voice) < count {
      has_part(tones, song, voice, song.water.entry(voice) + 16 * laps)
    }
  }
}

// The tone lasts one tick, and is the song's note for the beat that its voice has reached.
pub spec fn is_from(song: Song, tone: Tone) -> Bool {
  beat = song.water.beat_at(tone.voice, tone.start)
  tone.end == tone.start + 1
    and tone.beat == beat
    and song.moves.has(Move { beat, note: tone.note })
}

pub fn single(note: Note) -> List<Tone> { [Tone { voice: :first, note, start: 0, end: 1 }] }

// The first voice sings a new note, and the others join in with what they have at that moment.
pub fn arrival(song: Song, move: Move) -> List<Tone> {
  claim never panics
  claim terminates

  // The new note is heard alone, and then every voice that has a note is heard at once.
  claim if song.moves.has(move) {
    any tone in result { tone.voice == :first and sings(tone, move) }
  }

  claim every tone in result {
    tone.sounds_at(0) == (tone.voice == :first) and tone.sounds_at(1)
  }

  // Each voice sings the note that it has reached when the first is on the new one, and no other.
  claim every voice: Voice {
    every sung: Move {
      result.any(tone => tone.voice == voice and sings(tone, sung))
        == (song.moves.has(sung) and sung.beat == song.water.beat_at(voice, move.beat))
    }
  }

  claim every tone in result { tone.beat is not none }
  claim is_singable(result) and not has_harsh_moment(result)

  Voice.all.filter_map(voice => {
    beat = song.water.beat_at(voice, move.beat)
    start = if voice == :first { 0 } else { 1 }
    some(Tone { voice, note: try song.note_at(beat), beat, start, end: 3 })
  })
}

// Two notes, one after the other and then both at once.
fn together(a: Tone, b: Tone) -> List<Tone> {
  [a, b, Tone { ..a, start: 2, end: 5 }, Tone { ..b, start: 2, end: 5 }]
}

pub fn leap(from: Note, to: Note) -> List<Tone> {
  single(from) + [Tone { voice: :first, note: to, start: 1, end: 2 }]
}

pub fn pair(a: Note, b: Note) -> List<Tone> {
  together(
    Tone { voice: :first, note: a, start: 0, end: 1 },
    Tone { voice: :second, note: b, start: 1, end: 2 },
  )
}

// The two notes behind a refusal. A clash is sung by the two voices that would meet in it.
pub fn refusal(water: Water, conflict: Conflict) -> List<Tone> {
  claim never panics
  claim terminates
  claim any tone in result { sings(tone, conflict.tried) }
  claim any tone in result { sings(tone, conflict.placed) }
  claim every tone in result { sings(tone, conflict.tried) or sings(tone, conflict.placed) }

  // Game.play and Game.on_water give no other kind of conflict.
  spec is_real = is_the_trouble(conflict.trouble, water, conflict.tried, conflict.placed)
  claim if is_real { is_singable(result) }

  // First each is heard alone. Neighbors come in the tune's order, even across the end of the loop.
  claim if conflict.tried.beat == (conflict.placed.beat + 1) % 16 {
    is_solo(result, 0, conflict.placed) and is_solo(result, 1, conflict.tried)
  } else {
    is_solo(result, 0, conflict.tried) and is_solo(result, 1, conflict.placed)
  }

  // Then a clash is heard at once, from two voices that would meet on those beats, and is harsh.
  claim if conflict.trouble == :clash and is_real {
    has_harsh_moment(result) and any a in result {
      any b in result {
        sings(a, conflict.tried)
          and sings(b, conflict.placed)
          and overlap(a, b)
          and water.beat_at(b.voice, conflict.tried.beat + water.entry(a.voice))
            == conflict.placed.beat
      }
    }
  }

  // No other refusal could be mistaken for a clash.
  claim if conflict.trouble != :clash {
    every tone in result { tone.end <= 2 } and not has_harsh_moment(result)
  }

  (a, b) = conflict.in_sung_order()
  (one, other) = water.voices_on(a.beat, b.beat) else (Voice.first, Voice.first)
  lead = Tone { voice: one, note: a.note, beat: a.beat, start: 0, end: 1 }
  reply = Tone { voice: other, note: b.note, beat: b.beat, start: 1, end: 2 }
  if conflict.trouble == :clash { together(lead, reply) } else { [lead, reply] }
}

// This move's note is sung at that tick, and nothing else is.
pub spec fn is_solo(tones: [Tone], tick: Size, move: Move) -> Bool {
  tones.any(tone => tone.sounds_at(tick)) and every tone in tones {
    if tone.sounds_at(tick) { sings(tone, move) }
  }
}
