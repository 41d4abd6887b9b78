// The song that the players build, and what stops a note from joining it.
import ./chart { Note, Side, can_leap, can_pair }
import ./round { Beat, Water, are_neighbors, beat_count }

// One note on one beat, whether it has been played or is only being thought about.
pub data Move { beat: Beat, note: Note }

pub type Trouble = taken | clash | leap | repeat

// Two notes that don't go together, and why. `placed` is in the song. `tried` is the note that was
// refused, or, if it was a water that was refused, a later note that couldn't have been placed
// there.
pub data Conflict { trouble: Trouble, tried: Move, placed: Move }

// Neighbors come in the order that the tune would have them. Otherwise `tried` is first.
pub fn Conflict.in_sung_order(self) -> (Move, Move) {
  claim result == (@tried, @placed) or result == (@placed, @tried)
  claim if are_neighbors(@tried.beat, @placed.beat) {
    result.1.beat == (result.0.beat + 1) % 16
  } else {
    result.0 == @tried
  }

  if round.wrap(@placed.beat + 1) == @tried.beat { (@placed, @tried) } else { (@tried, @placed) }
}

// The rule of the game, which the claims go by.
pub spec fn fit(water: Water, a: Move, b: Move) -> Bool {
  a.beat != b.beat
    and (if water.sound_together(a.beat, b.beat) { can_pair(a.note, b.note) })
    and (if are_neighbors(a.beat, b.beat) { can_leap(a.note, b.note) })
}

pub spec fn is_the_trouble(trouble: Trouble, water: Water, a: Move, b: Move) -> Bool {
  match trouble {
    :taken => a.beat == b.beat
    :clash => water.sound_together(a.beat, b.beat) and not can_pair(a.note, b.note)
    :leap => are_neighbors(a.beat, b.beat) and chart.steps_between(a.note, b.note) > 2
    :repeat => are_neighbors(a.beat, b.beat) and a.note == b.note
  }
}

pub fn trouble_between(water: Water, a: Move, b: Move) -> Trouble? {
  claim (result is none) == fit(water, a, b)
  claim if result is some(trouble) { is_the_trouble(trouble, water, a, b) }

  if a.beat == b.beat { return :taken }
  if not can_pair(a.note, b.note) and water.sound_together(a.beat, b.beat) { return :clash }
  if can_leap(a.note, b.note) or not are_neighbors(a.beat, b.beat) { return none }
  if a.note == b.note { :repeat } else { :leap }
}

// The moves are in the order that they were played.
pub type Song { pub readonly water: Water, pub readonly moves: List<Move> }
  // Every note fits every other.
  claim every i, a in @moves {
    every j, b in @moves { i == j or fit(@water, a, b) }
  }

pub fn Song.new(water: Water) -> Song { Song { water, moves: [] } }

pub spec fn Song.allows(self, move: Move) -> Bool {
  every placed in @moves { fit(@water, move, placed) }
}

pub fn Song.note_at(self, beat: Beat) -> Note? {
  claim if result is some(note) { @moves.has(Move { beat, note }) }
  claim (result is none) == every move in @moves { move.beat != beat }

  @moves.first_where(move => move.beat == beat)?.note
}

// The conflict names the note that was tried, one that's really in the song, and a true reason.
pub spec fn Song.refuses_with(self, tried: Move, conflict: Conflict) -> Bool {
  conflict.tried == tried
    and @moves.has(conflict.placed)
    and is_the_trouble(conflict.trouble, @water, tried, conflict.placed)
}

pub fn Song.conflict(self, tried: Move) -> Conflict? {
  claim (result is none) == @allows(tried)
  claim if result is some(found) { @refuses_with(tried, found) }

  // A full beat is the plainest reason, so it's given ahead of any other.
  if @note_at(tried.beat) is some(note) {
    return Conflict { trouble: :taken, tried, placed: Move { beat: tried.beat, note } }
  }

  for placed in @moves {
    if trouble_between(@water, tried, placed) is some(trouble) {
      return Conflict { trouble, tried, placed }
    }
  }

  none
}

pub fn Song.add(edit self, move: Move) {
  claim succeeds == (old self).allows(move)
  claim if fails { identical(self, old self) } else { @moves == old @moves + [move] }
  claim @water == old @water

  if @conflict(move) is some(conflict) { fail conflict }
  @moves.push(move)
}

pub fn Song.keep_first(edit self, count: Size) { @moves.truncate(count) }

// Whether every note would still fit every other, if the song were on this water.
pub spec fn Song.suits(self, water: Water) -> Bool {
  every i, a in @moves {
    every j, b in @moves { i == j or fit(water, a, b) }
  }
}

// The conflict names two notes that are really in the song, and would clash on that water.
pub spec fn Song.would_clash(self, water: Water, conflict: Conflict) -> Bool {
  conflict.trouble == :clash
    and @moves.has(conflict.tried)
    and @moves.has(conflict.placed)
    and is_the_trouble(:clash, water, conflict.tried, conflict.placed)
}

// The same notes on other water. Other beats are sung together there, so this may fail with a
// Conflict.
pub fn Song.on_water(self, water: Water) -> Song {
  claim succeeds == @suits(water)
  claim if succeeds { result.water == water and result.moves == @moves }
  claim if fails Conflict(conflict) { @would_clash(water, conflict) }

  var moved = Song(water)
  for move in @moves { moved.add(move) }
  moved
}

// Each of a side's three notes on each of the first `beats` beats, whether or not it's legal.
pub spec fn possible_moves(side: Side, beats: Int) -> [Move] {
  require 0 <= beats <= 16
  claim result.size == 3 * beats

  if beats == 0 { return [] }
  (low, middle, high) = if side == :sun {
    (Note.do, Note.mi, Note.sol)
  } else {
    (Note.re, Note.fa, Note.la)
  }

  beat: Beat = beats - 1
  possible_moves(side, beat)
    + [Move { beat, note: low }, Move { beat, note: middle }, Move { beat, note: high }]
}

pub spec fn fits_all(water: Water, move: Move, played: [Move]) -> Bool {
  every placed in played { fit(water, move, placed) }
}

pub spec fn legal_moves(water: Water, played: [Move], side: Side) -> [Move] {
  possible_moves(side, 16).filter(move => fits_all(water, move, played))
}

// The legal notes that a side has left.
pub fn Song.choices(self, side: Side) -> List<Move> {
  claim every move: Move {
    result.has(move) == (move.note.side == side and @allows(move))
  }

  // None is listed twice, so the list's size is the true count.
  claim result == legal_moves(@water, @moves, side)

  var choices = List<Move>()
  for beat in 0..beat_count {
    invariant every move: Move {
      choices.has(move) == (move.beat < beat and move.note.side == side and @allows(move))
    }

    invariant choices == possible_moves(side, beat).filter(move => fits_all(@water, move, @moves))

    for note in Note.all {
      move = Move { beat, note }
      if note.side == side and @conflict(move) is none { choices.push(move) }
    }
  }

  choices
}
