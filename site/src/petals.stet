// A set of one side's notes on the ring, as 48 bits. A page is slow with 64-bit numbers, so they're
// in two words.
import ./chart { Note, Side }
import ./song { Move }

// Each beat has three places, one for each of the side's notes.
pub const place_count = 48

pub type Place = Int where 0 <= it < place_count

pub fn move_at(side: Side, place: Place) -> Move {
  claim result.note.side == side

  Move { beat: place / 3, note: Note.all[2 * (place % 3) + Int(side)] }
}

pub fn place_of(move: Move) -> Place {
  claim move_at(move.note.side, result) == move

  3 * move.beat + Int(move.note) / 2
}

pub type Petals { low: u32, high: u32 } where high < 0x1_0000

pub spec fn Petals.has(self, place: Place) -> Bool {
  if place < 32 { has_bit32(@low, place) } else { has_bit32(@high, place - 32) }
}

pub fn Petals.empty() -> Petals {
  claim every place: Place { not result.has(place) }

  Petals { low: 0, high: 0 }
}

pub fn Petals.toggled(self, place: Place) -> Petals {
  claim every other: Place { result.has(other) == (@has(other) != (other == place)) }
  claim if @has(place) { result.weight() < @weight() }

  if place < 32 {
    Petals { ..self, low: @low ^ (1 <<% place) }
  } else {
    Petals { ..self, high: @high ^ (1 <<% (place - 32)) }
  }
}

// This falls whenever a petal is taken away, which shows that a loop ends.
pub spec fn Petals.weight(self) -> Int { Int(@low) + @high }

pub fn Petals.shared_with(self, other: Petals) -> Petals {
  claim every place: Place { result.has(place) == (@has(place) and other.has(place)) }

  Petals { low: @low & other.low, high: @high & other.high }
}

pub fn Petals.count(self) -> Int { @low.count_ones() + @high.count_ones() }

pub fn Petals.first(self) -> Place? {
  claim if result is some(place) {
    @has(place)
  } else {
    every place: Place { not @has(place) }
  }

  if @low != 0 { return @low.trailing_zeros() }
  if @high != 0 { 32 + @high.trailing_zeros() } else { none }
}
