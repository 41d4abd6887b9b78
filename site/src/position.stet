// The model that the rivals' claims go by. It works from the rules alone, and is never run.
import ./chart { Side }
import ./game { Game }
import ./round { Water }
import ./song { Move, fit, fits_all, legal_moves }

pub spec data Position { water: Water, played: List<Move>, turn: Side }

pub spec fn Position.of(game: Game) -> Position {
  Position { water: game.song.water, played: game.song.moves, turn: game.turn() }
}

pub spec fn Position.after(self, move: Move) -> Position {
  Position { water: @water, played: @played + [move], turn: @turn.other() }
}

// The legal notes of the side that's about to move, and those of the other side.
pub spec fn Position.mine(self) -> [Move] { legal_moves(@water, @played, @turn) }
pub spec fn Position.theirs(self) -> [Move] { legal_moves(@water, @played, @turn.other()) }

pub spec fn Position.is_won_by(self, move: Move) -> Bool { @after(move).mine().is_empty() }

pub spec fn Position.can_be_won_at_once(self) -> Bool {
  any move in @mine() { @is_won_by(move) }
}

// The model's moves and wins are those of a real game.
pub proof fn model_follows_game(before: Game, after: Game, move: Move) {
  require after.song.water == before.song.water and after.song.moves == before.song.moves + [move]
  claim Position.of(before).after(move) == Position.of(after)
  claim Position.of(before).is_won_by(move) == (after.winner() == before.turn())
}

// What the position is worth to the side that's about to move, if both play their best for `turns`
// more turns. That's its legal notes less the other side's, unless one of them has run out by then.
pub spec fn Position.worth(self, turns: Size) -> Int {
  decreases turns
  claim result.abs() <= 1000 + turns

  if @mine().is_empty() { return -1000 - turns }
  if turns == 0 { return @mine().size - @theirs().size }
  highest(@mine().map(move => -@after(move).worth(turns - 1)))
}

// What a move is worth to the side that makes it, looking `turns` turns past it.
pub spec fn Position.merit(self, move: Move, turns: Size) -> Int { -@after(move).worth(turns) }

pub spec fn highest(numbers: [Int]) -> Int {
  require numbers.size > 0
  claim numbers.has(result) and every number in numbers { number <= result }

  if numbers.size == 1 { numbers[0] } else { max(numbers[0], highest(numbers[1..])) }
}

// A move leaves just those legal notes that fit it, in the same order.
pub proof fn move_narrows(water: Water, played: [Move], move: Move, options: [Move]) {
  claim options.filter(it => fits_all(water, it, played + [move]))
    == options.filter(it => fits_all(water, it, played)).filter(it => fit(water, it, move))

  if options.size > 0 {
    move_narrows(water, played, move, options[..options.size - 1])
  }
}

proof fn worth_is_best_merit(now: Position, turns: Size) {
  require turns > 0
  claim every move in now.mine() { now.merit(move, turns - 1) <= now.worth(turns) }
  claim now.mine().is_empty()
    or any move in now.mine() { now.merit(move, turns - 1) == now.worth(turns) }
}

pub proof fn wins_come_first(now: Position, move: Move, turns: Size) {
  claim now.is_won_by(move) == (now.merit(move, turns) >= 1000 + turns)
}

pub proof fn blunders_come_last(now: Position, move: Move) {
  claim now.after(move).can_be_won_at_once() == (now.merit(move, 3) <= -1002)

  next = now.after(move)
  worth_is_best_merit(next, 3)
  prove every reply in next.mine() { next.is_won_by(reply) == (next.merit(reply, 2) >= 1002) } by {
    wins_come_first(next, reply, 2)
  }
}
