// The computer's players. Each judges a move by the legal notes that it leaves to both sides.
import random
import ./game { Game }
import ./position { Position, blunders_come_last, move_narrows, wins_come_first }
import ./round { Water }
import ./song { Move, fit, possible_moves, trouble_between }

// A rival weighs up to `considers` of its moves, and follows each for `foresight` more turns.
pub table Rival | label: Str | considers: Size | foresight: Size {
  duckling      | "Duckling" | 3               | 0
  heron         | "Heron"    | 48              | 0
  loon          | "Loon"     | 48              | 3
}

// A win is worth more than any lead in legal notes, and a little more for coming sooner.
const win = 1000
const unbounded = 2 * win

// The legal notes of the side that's about to move, and those of the other side.
type Outlook { water: Water, mine: List<Move>, theirs: List<Move>, position: ProofOnly<Position> }
  // However far a rival looks ahead, its lists are just those that the rules would give.
  claim @water == @position.water
  claim @mine == @position.mine() and @theirs == @position.theirs()

fn Outlook.of(game: Game) -> Outlook {
  (song, side) = (game.song, game.turn())
  Outlook {
    water: song.water,
    mine: song.choices(side),
    theirs: song.choices(side.other()),
    position: proof_only(Position.of(game)),
  }
}

// How things look to the other side, once this move has been made.
fn Outlook.after(self, move: Move) -> Outlook {
  claim result.position == @position.after(move)

  proof move_narrows(@water, @position.played, move, possible_moves(@position.turn, 16))
  proof move_narrows(@water, @position.played, move, possible_moves(@position.turn.other(), 16))
  Outlook {
    water: @water,
    mine: still_open(@theirs, @water, move),
    theirs: still_open(@mine, @water, move),
    position: proof_only(@position.after(move)),
  }
}

fn still_open(choices: [Move], water: Water, move: Move) -> List<Move> {
  claim result == choices.filter(choice => fit(water, choice, move))

  choices.filter(choice => trouble_between(water, choice, move) is none)
}

// What the position is worth to the side that's about to move. This is an alpha-beta search, so
// once the answer is known to be outside `floor` and `ceiling`, it isn't worked out exactly.
fn Outlook.worth(self, turns: Size, floor: Int = -unbounded, ceiling: Int = unbounded) -> Int {
  proved require -unbounded <= floor < ceiling <= unbounded and turns < win
  claim result.abs() <= unbounded

  spec exact = @position.worth(turns)
  claim if exact <= floor {
    result <= floor
  } else if exact >= ceiling {
    result >= ceiling
  } else {
    result == exact
  }

  if @mine.is_empty() { return -win - turns }
  if turns == 0 { return @mine.size - @theirs.size }

  var best = floor
  for at, move in @mine {
    invariant floor <= best < ceiling and best <= max(floor, exact)
    invariant every tried in @mine[..at] { @position.merit(tried, turns - 1) <= best }

    best = max(best, -@after(move).worth(turns - 1, floor: -ceiling, ceiling: -best))
    if best >= ceiling { break }
  }

  best
}

// The seed settles ties, and which moves a duckling happens to notice.
pub fn Rival.choose(self, game: Game, seed: Int) -> Move? {
  claim never panics except ["deep recursion"]
  claim terminates
  claim if result is some(move) { move.note.side == game.turn() and game.song.allows(move) }
  claim (result is none) == (game.winner() is not none)

  // Heron and Loon choose a move that no other beats. Duckling's is the best of at least three.
  spec now = Position.of(game)
  spec turns = if self == :loon { 3 } else { 0 }
  claim if result is some(move) and self != :duckling {
    every other in now.mine() { now.merit(other, turns) <= now.merit(move, turns) }
  }

  claim if result is some(move) {
    now.mine().count(other => now.merit(other, turns) <= now.merit(move, turns))
      >= min(3, now.mine().size)
  }

  outlook = Outlook.of(game)
  var candidates = copy outlook.mine, rng = random.new(seed)
  rng.shuffle(edit candidates)
  spec shuffled = candidates
  candidates.truncate(@considers)

  var chosen = try candidates.first(), best = -unbounded
  for at, move in candidates {
    invariant best == if at == 0 { -unbounded } else { now.merit(chosen, turns) }
    invariant every tried in candidates[..at] { now.merit(tried, turns) <= best }

    worth = -outlook.after(move).worth(@foresight, ceiling: -best)
    if worth > best { (chosen, best) = (move, worth) }
  }

  prove candidates.count(other => now.merit(other, turns) <= now.merit(chosen, turns))
    == candidates.size
  prove shuffled.count(other => now.merit(other, turns) <= now.merit(chosen, turns))
    >= candidates.size
  chosen
}

// Heron and Loon never pass up a note that would win at once.
pub proof fn takes_a_win(rival: Rival, game: Game, seed: Int, winning: Move) {
  spec now = Position.of(game)

  require rival != :duckling and now.mine().has(winning) and now.is_won_by(winning)

  claim if rival.choose(game, seed) is some(move) { now.is_won_by(move) }

  prove every move: Move { now.is_won_by(move) == (now.merit(move, 0) >= 1000) } by {
    wins_come_first(now, move, 0)
  }

  // The same holds as far ahead as Loon looks, where a later win is worth less.
  prove every move: Move { now.is_won_by(move) == (now.merit(move, 3) >= 1003) } by {
    wins_come_first(now, move, 3)
  }
}

// Nor does Loon hand the other side a winning reply, unless every move would.
pub proof fn loon_does_not_blunder(game: Game, seed: Int, safe: Move) {
  spec now = Position.of(game)

  require now.mine().has(safe) and not now.after(safe).can_be_won_at_once()

  claim if Rival.loon.choose(game, seed) is some(move) { not now.after(move).can_be_won_at_once() }

  prove every move: Move {
    now.after(move).can_be_won_at_once() == (now.merit(move, 3) <= -1002)
  } by {
    blunders_come_last(now, move)
  }
}
