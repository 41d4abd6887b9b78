import ./game { Game }
import ./notation
import ./round { Spacing }
import ./song { Move }

// Plays a game in which each number picks one of the legal moves.
pub fn game_from(spacing: Spacing, picks: [u8]) -> Game {
  var game = Game(spacing)
  for pick in picks {
    choices = game.song.choices(game.turn())
    if choices.is_empty() { break }
    game.play(choices[pick % choices.size])
  }

  game
}

pub fn written(text: Str) -> Game { notation.read(text) else panic("that isn't a game") }

// Each move as its note and its beat, which is counted from 1.
pub fn named(moves: [Move]) -> Text {
  moves.map(move => "{move.note.name} {move.beat + 1}").join(", ")
}
