// Turns, and who wins.
import ./chart { Side }
import ./round { Water }
import ./song { Conflict, Move, Song }

pub data OutOfTurn {}

// Sun always begins.
pub fn side_of_turn(moves_made: Int) -> Side {
  if moves_made % 2 == 0 { :sun } else { :moon }
}

pub type Game { pub readonly song: Song }
  // The sides take turns, and each plays only its own notes.
  claim every i, move in @song.moves { move.note.side == side_of_turn(i) }

pub fn Game.new(water: Water) -> Game {
  claim result.song.water == water and result.song.moves.is_empty() and result.turn() == :sun

  Game { song: Song(water) }
}

pub fn Game.turn(self) -> Side { side_of_turn(@song.moves.size) }

// Fails with a Conflict if the chart refuses the note.
pub fn Game.play(edit self, move: Move) {
  claim never panics
  claim terminates
  claim succeeds == (move.note.side == old @turn() and (old @song).allows(move))
  claim if fails { identical(self, old self) } else { @song.moves == old @song.moves + [move] }
  claim if succeeds { @turn() != old @turn() }
  claim @song.water == old @song.water

  // A side that plays its own note is never refused without being told why.
  claim (fails OutOfTurn(_)) == (move.note.side != old @turn())
  claim if fails Conflict(conflict) { @song.refuses_with(move, conflict) }

  if move.note.side != @turn() { fail OutOfTurn {} }
  @song.add(move)
}

pub fn Game.winner(self) -> Side? {
  claim never panics
  claim terminates

  // The game goes on for just as long as the side to move has a note that fits.
  claim (result is none) == any move: Move { move.note.side == @turn() and @song.allows(move) }

  // The last to place a note wins.
  claim if result is some(side) { @song.moves.last()?.note.side == side }

  // An empty song has room for any note, so a game that's over has a last move.
  prove if @song.moves.is_empty() { @song.choices(:sun).has(Move { beat: 0, note: :do }) }
  if @song.choices(@turn()).is_empty() { @turn().other() } else { none }
}

// Goes back to just before this side's latest move, if it has made one.
pub fn Game.take_back(edit self, side: Side) {
  claim never panics
  claim terminates
  spec before = old @song.moves
  claim @song.water == old @song.water and @song.moves.is_prefix_of(before)
  claim if before.any(move => move.note.side == side) {
    // It's that side's turn again, and all that has gone is its move and any reply.
    @turn() == side and 1 <= before.size - @song.moves.size <= 2
  } else {
    identical(self, old self)
  }

  latest = @song.moves.find_last_where(move => move.note.side == side) else return
  @song.keep_first(latest)
}

// The game as it stood after its first `count` notes.
pub fn Game.as_of(self, count: Size) -> Game {
  require count <= @song.moves.size
  claim result.song.water == @song.water and result.song.moves == @song.moves[..count]

  var earlier = copy self
  earlier.song.keep_first(count)
  earlier
}

// The game as if it had been on this water from the start. Fails with a Conflict if it couldn't
// have been.
pub fn Game.on_water(self, water: Water) -> Game {
  claim never panics
  claim terminates
  claim succeeds == @song.suits(water)
  claim if succeeds {
    result.song.water == water and result.song.moves == @song.moves
  }

  claim if fails Conflict(conflict) { @song.would_clash(water, conflict) }

  Game { song: @song.on_water(water) }
}
