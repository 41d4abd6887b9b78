// The model that the rivals' claims go by. It works from the rules alone, and is never run.
import ./chart { Side }
import ./game { Game }
import ./round { Spacing }
import ./song { Move, fit, fits_all, legal_moves }

pub spec data Position { spacing: Spacing, played: List<Move>, turn: Side }

pub spec fn Position.of(game: Game) -> Position {
  Position { spacing: game.song.spacing, played: game.song.moves, turn: game.turn() }
}

pub spec fn Position.after(self, move: Move) -> Position {
  Position { spacing: @spacing, played: @played + [move], turn: @turn.other() }
}

// The legal notes of the side that's about to move, and those of the other side.
pub spec fn Position.mine(self) -> [Move] { legal_moves(@spacing, @played, @turn) }
pub spec fn Position.theirs(self) -> [Move] { legal_moves(@spacing, @played, @turn.other()) }

// A move leaves just those legal notes that fit it, in the same order.
pub proof fn move_narrows(spacing: Spacing, played: [Move], move: Move, options: [Move]) {
  claim options.filter(it => fits_all(spacing, it, played + [move]))
    == options.filter(it => fits_all(spacing, it, played)).filter(it => fit(spacing, it, move))

  if options.size > 0 {
    move_narrows(spacing, played, move, options[..options.size - 1])
  }
}
