// Games for the tests to use.
import ../game { Game }
import ../notation
import ../round { Spacing }
import ../song { Move }

// Plays a game in which each number picks one of the legal moves.
pub fn game_from(spacing: Spacing, picks: [u8]) -> Game {
  var game = Game(spacing)
  for pick in picks {
    choices = game.song.choices(game.turn())
    if choices.is_empty() { break }
    game.play(choices[pick % choices.size])
  }

  game
}

pub fn written(text: Str) -> Game { notation.read(text) else panic("that isn't a game") }

// Each move as its note and its beat, which is counted from 1.
pub fn named(moves: [Move]) -> Text {
  moves.map(move => "{move.note.name} {move.beat + 1}").join(", ")
}

// A round on Calm that has all six notes. Moon wins it.
pub const long_game: List<(Text, Int)> = [
  ("mi", 1), ("re", 8), ("sol", 5), ("fa", 10), ("mi", 15), ("la", 12),
  ("do", 14), ("la", 3), ("mi", 9), ("fa", 2), ("mi", 7), ("re", 16),
]

pub const long_game_link = "/?round=calm-a3h2e5j4o3l6n1c6i3b4g3p2"

pub const long_game_tune = "mi fa la - sol - mi re mi fa - la - do mi re"
