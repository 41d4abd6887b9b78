// The six notes, who owns them, and the chart that says which of them go together.

pub table Side | label: Str {
  sun          | "Sun"
  moon         | "Moon"
}

pub fn Side.other(self) -> Side {
  if self == :sun { :moon } else { :sun }
}

// The notes climb from do, and `semitones` says how far.
pub table Note | semitones: Int | side: Side {
  do           | 0              | :sun
  re           | 2              | :moon
  mi           | 4              | :sun
  fa           | 5              | :moon
  sol          | 7              | :sun
  la           | 9              | :moon
}

pub fn Side.notes(self) -> List<Note> { Note.all.filter(note => note.side == self) }

pub fn steps_between(a: Note, b: Note) -> Int { (Int(a) - Int(b)).abs() }

// A musician would call these intervals harsh in any octave: seconds, sevenths and the tritone.
pub spec fn is_harsh(semitones: Int) -> Bool { semitones.abs() % 12 is 1 | 2 | 6 | 10 | 11 }

// The chart of pairs says whether two voices may sing these notes at once.
pub fn can_pair(a: Note, b: Note) -> Bool {
  claim result == not is_harsh(a.semitones - b.semitones)

  steps_between(a, b) != 1
}

// The chart of leaps says whether the tune may go straight from one note to the other.
pub fn can_leap(a: Note, b: Note) -> Bool {
  // The tune always moves, and never by more than a major third.
  claim result == (1 <= (a.semitones - b.semitones).abs() <= 4)

  steps_between(a, b) is 1 | 2
}

// Neither set is the better one: turning the scale upside down swaps them, and keeps both charts.
pub proof fn sets_are_even(a: Note, b: Note, flipped_a: Note, flipped_b: Note) {
  require Int(a) + Int(flipped_a) == 5 and Int(b) + Int(flipped_b) == 5
  claim a.side != flipped_a.side
  claim can_pair(a, b) == can_pair(flipped_a, flipped_b)
  claim can_leap(a, b) == can_leap(flipped_a, flipped_b)
}

expect Side.sun.notes() == [:do, :mi, :sol]
expect Side.moon.notes() == [:re, :fa, :la]
expect Note.all.filter(note => can_pair(:mi, note)) == [:do, :mi, :sol, :la]
expect Note.all.filter(note => can_leap(:mi, note)) == [:do, :re, :fa, :sol]
