// What it means to be able to force a win. This is the model that the solver's claims go by. It
// works from the rules alone, and is never run.
import ./position { Position }
import ./round { Beat }
import ./song { Move, fit, fits_all }

pub spec fn is_legal(now: Position, move: Move) -> Bool {
  move.note.side == now.turn and fits_all(now.water, move, now.played)
}

// The side that's about to move has a note after which the other side can't force a win. So a side
// that has no note can't.
pub spec fn can_force_win(now: Position) -> Bool {
  decreases empty_beats(now.played, 16)

  any move: Move { is_legal(now, move) and not can_force_win(now.after(move)) }
}

pub spec fn wins_with(now: Position, move: Move) -> Bool {
  is_legal(now, move) and not can_force_win(now.after(move))
}

// How many of the first `beats` beats have no note. Each move fills one, so every game ends.
pub spec fn empty_beats(played: [Move], beats: Size) -> Int {
  claim 0 <= result <= beats

  if beats == 0 { return 0 }
  empty_beats(played, beats - 1) + if played.any(move => move.beat == beats - 1) { 0 } else { 1 }
}

pub proof fn move_fills_a_beat(played: [Move], move: Move, beats: Size) {
  about empty_beats(played + [move], beats)

  require every placed in played { placed.beat != move.beat }

  claim empty_beats(played + [move], beats)
    == empty_beats(played, beats) - if move.beat < beats { 1 } else { 0 }
}

spec fn shifted(move: Move, by: Beat) -> Move { Move { ..move, beat: (move.beat + by) % 16 } }

spec fn unshifted(move: Move, by: Beat) -> Move {
  Move { ..move, beat: (move.beat + 16 - by) % 16 }
}

// Turning the whole ring doesn't change who can force a win.
proof fn turning_keeps_the_outcome(now: Position, turned: Position, by: Beat) {
  decreases empty_beats(now.played, 16)
  require turned.water == now.water and turned.turn == now.turn
  require turned.played == now.played.map(move => shifted(move, by))
  claim can_force_win(turned) == can_force_win(now)

  prove every move: Move { wins_with(turned, shifted(move, by)) == wins_with(now, move) } by {
    prove every placed in now.played {
      fit(now.water, shifted(move, by), shifted(placed, by)) == fit(now.water, move, placed)
    }

    if is_legal(now, move) {
      turning_keeps_the_outcome(now.after(move), turned.after(shifted(move, by)), by)
    }
  }

  prove every move: Move {
    wins_with(turned, move) == wins_with(now, unshifted(move, by))
  } by {
    prove shifted(unshifted(move, by), by) == move
  }
}

// So on the empty ring, one beat is as good as another.
pub proof fn openings_are_alike(now: Position, move: Move) {
  require now.played.is_empty()
  claim wins_with(now, move) == wins_with(now, Move { ..move, beat: 0 })

  turning_keeps_the_outcome(now.after(Move { ..move, beat: 0 }), now.after(move), move.beat)
}
