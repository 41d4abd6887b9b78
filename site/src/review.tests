import ./helpers/games { game_from, long_game, named, written }
import ./round { Water }

fn review_of(game: Game) -> Review {
  Review(game, List.filled_by(game.song.moves.size + 1, step => Verdict(game.as_of(step))))
}

// Who could force a win at each step, the slips, and the turning point.
fn story(text: Str) -> (Text, Text, Size?) {
  review = review_of(written(text))
  var slips = List<Move>()
  for step, move in review.game.song.moves {
    if review.is_slip(step) { slips.push(move) }
  }

  favorites = review.verdicts.map(it => if it.favorite() == :sun { "S" } else { "M" })
  (favorites.join(""), named(slips), review.turning_point())
}

expect story(long_game.text) == ("SSSMSMSMMMMMM", "sol 5, fa 10, mi 15, la 12, do 14", some(6))

expect story("breezy-a3m4j3f4d1h6o1l6i5") == ("SSSSSSSSSS", "", none)
expect story("calm-d5m4f3g4n5h2p5i4b1k2j3e4") == ("SMMMMMMMMMMMM", "sol 4", some(0))
expect story("choppy-m3i4k3o4e3c6a1l4g1d4p3") == ("SSSSSMMMSSSS", "mi 5, fa 12", some(7))

test "whoever can force a win does, by any marked notes and against any replies" (
  water: Water,
  opening: [u8; 3],
  picks: [u8; 13],
) {
  var game = game_from(water, opening)
  favorite = Verdict(game).favorite()
  for pick in picks {
    if game.winner() is not none { break }
    options = if game.turn() == favorite {
      Verdict(game).marked
    } else {
      game.song.choices(game.turn())
    }

    game.play(options[pick % options.size])
  }

  expect game.winner() == favorite
}
