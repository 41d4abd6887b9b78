import ./game { Game }
import ./round { Spacing }

// Plays a game in which each number picks one of the legal moves.
pub fn game_from(spacing: Spacing, picks: [u8]) -> Game {
  var game = Game(spacing)
  for pick in picks {
    choices = game.song.choices(game.turn())
    if choices.is_empty() { break }
    game.play(choices[pick % choices.size])
  }

  game
}
