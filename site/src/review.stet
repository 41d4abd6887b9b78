// Who could force a win at each step of a finished game, and where that changed hands. A step is
// the number of notes that had been placed.
import ./chart { Side }
import ./forcing { can_force_win, wins_with }
import ./game { Game, side_of_turn }
import ./position { Position }
import ./solver
import ./song { Move }

pub spec fn can_win(side: Side, game: Game) -> Bool {
  can_force_win(Position.of(game)) == (side == game.turn())
}

pub type Verdict { pub readonly game: Game, pub readonly marked: List<Move> }
  // Every note after which the side to move can still force a win is marked, and no other.
  claim every move: Move { @marked.has(move) == wins_with(Position.of(@game), move) }

pub fn Verdict.new(game: Game) -> Verdict {
  claim result.game == game

  Verdict { game, marked: solver.winning_moves(game) }
}

// The side that can force a win.
pub fn Verdict.favorite(self) -> Side {
  claim every side: Side { can_win(side, @game) == (side == result) }

  if @marked.is_empty() { @game.turn().other() } else { @game.turn() }
}

pub type Review { pub readonly game: Game, pub readonly verdicts: List<Verdict> }
  claim @game.winner() is not none and @verdicts.size == @game.song.moves.size + 1
  claim every step, verdict in @verdicts { verdict.game == @game.as_of(step) }

// The verdicts come one at a time, so that the page can answer presses in between.
pub fn Review.new(take game: Game, take verdicts: List<Verdict>) -> Review {
  require game.winner() is not none and verdicts.size == game.song.moves.size + 1
  require every step, verdict in verdicts { verdict.game == game.as_of(step) }

  Review { game, verdicts }
}

// Whether the note that was placed at this step is a slip.
pub fn Review.is_slip(self, step: Size) -> Bool {
  require step < @game.song.moves.size
  spec side = @game.song.moves[step].note.side
  claim result == (can_win(side, @game.as_of(step)) and not can_win(side, @game.as_of(step + 1)))

  @verdicts[step].favorite() != @verdicts[step + 1].favorite()
}

// The step just before the last slip.
pub fn Review.turning_point(self) -> Size? {
  spec moves = @game.song.moves
  claim if result is some(step) { step < moves.size and @is_slip(step) }
  claim every step in 0..moves.size {
    if @is_slip(step) { result is some(last) and step <= last }
  }

  // It's the loser's note, and the winner could force a win at every step after it. If there's no
  // slip, the winner could from the start.
  claim if result is some(step) { @game.winner() == moves[step].note.side.other() }
  claim every step in (if result is some(last) { last + 1 } else { 0 })..=moves.size {
    @game.winner() is some(winner) and can_win(winner, @game.as_of(step))
  }

  for step in reverse 0..@game.song.moves.size {
    if @is_slip(step) { return step }
  }

  none
}

// A marked note keeps the win, and any other hands it over. No note of the other side's takes it.
pub proof fn only_a_marked_note_keeps_the_win(before: Verdict, after: Game, move: Move) {
  require after.song.water == before.game.song.water
    and after.song.moves == before.game.song.moves + [move]
  claim can_win(before.game.turn(), after) == before.marked.has(move)
  claim can_win(after.turn(), after) == not before.marked.has(move)
  claim if can_win(after.turn(), before.game) { can_win(after.turn(), after) }
}

// A side that's told it can force a win, and then plays a marked note whenever there is one, has
// one on each of its turns and wins. That's so for every finished game, and so against any replies.
pub proof fn marked_notes_win(review: Review, from: Size) {
  spec moves = review.game.song.moves

  require from <= moves.size

  spec me = review.verdicts[from].favorite()

  require every step in from..moves.size {
    spec marked = review.verdicts[step].marked
    if side_of_turn(step) == me and not marked.is_empty() { marked.has(moves[step]) }
  }

  decreases moves.size - from

  claim review.game.winner() == me
  claim every step in from..=moves.size {
    if side_of_turn(step) == me { not review.verdicts[step].marked.is_empty() }
  }

  if from < moves.size {
    only_a_marked_note_keeps_the_win(
      review.verdicts[from],
      review.game.as_of(from + 1),
      moves[from],
    )
    marked_notes_win(review, from + 1)
  }
}
