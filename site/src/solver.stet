// Works out who can force a win, by searching to the end of the game.
import ./chart { Side }
import ./forcing { empty_beats, is_legal, openings_are_alike, wins_with }
import ./game { Game }
import ./petals { Petals, Place, move_at, place_count, place_of }
import ./position { Position }
import ./round { Water }
import ./song { Move, fits_all, trouble_between }

// These are just the side's notes that fit all of those that were played.
spec fn are_left(petals: Petals, side: Side, water: Water, played: [Move]) -> Bool {
  every place: Place {
    petals.has(place) == fits_all(water, move_at(side, place), played)
  }
}

fn petals_left(side: Side, water: Water, played: [Move]) -> Petals {
  claim are_left(result, side, water, played)

  var left = Petals.empty()
  for place in 0..place_count {
    invariant every other: Place {
      left.has(other) == (other < place and fits_all(water, move_at(side, other), played))
    }

    if played.all(placed => trouble_between(water, move_at(side, place), placed) is none) {
      left = left.toggled(place)
    }
  }

  left
}

// The petals that one note doesn't knock off, of its own side and of the other.
data Spared { own: Petals, other: Petals }

// One side, and what its note on each place would spare.
type Player { side: Side, water: Water, spared: List<Spared> }
  claim @spared.size == place_count
  claim every place: Place {
    are_left(@spared[place].own, @side, @water, [move_at(@side, place)])
      and are_left(@spared[place].other, @side.other(), @water, [move_at(@side, place)])
  }

fn Player.new(side: Side, water: Water) -> Player {
  claim result.side == side and result.water == water

  spared = List.filled_by(place_count, place => Spared {
    own: petals_left(side, water, [move_at(side, place)]),
    other: petals_left(side.other(), water, [move_at(side, place)]),
  })

  Player { side, water, spared }
}

// Whether this player, who is about to move, can force a win by beginning on that place.
fn Player.wins_on(
  self,
  place: Place,
  opponent: Player,
  mine: Petals,
  theirs: Petals,
  now: ProofOnly<Position>,
) -> Bool {
  proved require @side == now.turn and opponent.side == now.turn.other()
  proved require @water == now.water and opponent.water == now.water
  proved require are_left(mine, @side, @water, now.played) and mine.has(place)
  proved require are_left(theirs, opponent.side, @water, now.played)
  decreases empty_beats(now.played, 16)
  claim result == wins_with(now, move_at(@side, place))

  spec next = now.after(move_at(@side, place))
  kept = mine.shared_with(@spared[place].own)
  replies = theirs.shared_with(@spared[place].other)
  var untried = replies
  while opponent.most_promising(untried, kept) is some(reply) {
    decreases untried.weight()
    invariant every other: Place {
      if untried.has(other) {
        replies.has(other)
      } else {
        not wins_with(next, move_at(opponent.side, other))
      }
    }

    if opponent.wins_on(reply, self, replies, kept, proof_only(next)) { return false }
    untried = untried.toggled(reply)
  }

  prove every move: Move {
    if move.note.side == opponent.side {
      not wins_with(next, move_at(opponent.side, place_of(move)))
    }
  }

  true
}

// The place that leaves the fewest replies. Trying it first only makes the search shorter.
fn Player.most_promising(self, untried: Petals, theirs: Petals) -> Place? {
  claim if result is some(place) {
    untried.has(place)
  } else {
    every place: Place { not untried.has(place) }
  }

  var best = try untried.first(), fewest = place_count, rest = untried
  while fewest > 0 and rest.first() is some(place) {
    decreases rest.weight()
    invariant untried.has(best) and every other: Place {
      if rest.has(other) { untried.has(other) }
    }

    replies = theirs.shared_with(@spared[place].other).count()
    if replies < fewest { (best, fewest) = (place, replies) }
    rest = rest.toggled(place)
  }

  best
}

// Those of `moves` that win.
fn winners_among(moves: [Move], game: Game) -> List<Move> {
  proved require every move in moves { is_legal(Position.of(game), move) }
  claim every move: Move {
    result.has(move) == (moves.has(move) and wins_with(Position.of(game), move))
  }

  now: ProofOnly<Position> = proof_only(Position.of(game))
  (song, side) = (game.song, game.turn())
  (player, opponent) = (Player(side, song.water), Player(side.other(), song.water))
  mine = petals_left(side, song.water, song.moves)
  theirs = petals_left(side.other(), song.water, song.moves)
  moves.filter(move => player.wins_on(place_of(move), opponent, mine, theirs, now))
}

// The notes after which the side that's about to move can still force a win, in the ring's order.
pub fn winning_moves(game: Game) -> List<Move> {
  claim never panics except ["deep recursion"]
  claim terminates
  spec now = Position.of(game)
  claim every move: Move { result.has(move) == wins_with(now, move) }

  choices = game.song.choices(game.turn())
  if not game.song.moves.is_empty() { return winners_among(choices, game) }

  // The empty ring is by far the longest search, but there one beat is as good as another.
  openings = winners_among(choices.filter(move => move.beat == 0), game)
  prove every move: Move {
    openings.has(Move { ..move, beat: 0 }) == wins_with(now, move)
  } by {
    openings_are_alike(now, move)
  }

  choices.filter(move => openings.has(Move { ..move, beat: 0 }))
}
