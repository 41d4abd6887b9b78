import ./chart { Side }
import ./helpers/games { game_from }

// What a move is worth, found by playing out every line on a real game.
fn plain_worth(game: Game, move: Move, turns: Int) -> Int {
  var next = copy game
  next.play(move)
  replies = next.song.choices(next.turn())
  if replies.is_empty() { return 1000 + turns }
  if turns == 0 { return next.song.choices(game.turn()).size - replies.size }
  -(replies.map(reply => plain_worth(next, reply, turns - 1)).max() else panic("no replies"))
}

fn expect_best_move(rival: Rival, game: Game, turns: Int) {
  chosen = rival.choose(game, 7) else return
  best = game.song.choices(game.turn()).map(move => plain_worth(game, move, turns)).max()
  expect plain_worth(game, chosen, turns) == best
}

test "Heron wins at once if it can, or else takes the widest lead" (water: Water, picks: List<u8>) {
  expect_best_move(:heron, game_from(water, picks), 0)
}

test "Loon finds the move that's best after three more turns" {
  pick = each(0, 5, 11, 17, 23, 40)
  expect_best_move(:loon, game_from(each(:calm, :breezy, :choppy), [u8(pick); 7]), 3)
}

test "Loon agrees with the plain search at every turn, from the opening to the end" {
  set_time_limit(180s)

  // The plain search is slow on an open ring, so only one game begins with no notes.
  var game = each(Game(:choppy), game_from(:breezy, [3, 14, 15]), game_from(:calm, [9, 26, 5, 35]))
  while Rival.loon.choose(game, 7) is some(move) {
    expect_best_move(:loon, game, 3)
    game.play(move)
  }
}

fn plain_worths(game: Game) -> List<Int> {
  game.song.choices(game.turn()).map(move => plain_worth(game, move, 0))
}

test "Duckling's move is the best of at least three" (water: Water, picks: List<u8>, seed: Int) {
  game = game_from(water, picks)
  chosen = plain_worth(game, Rival.duckling.choose(game, seed) else return, 0)
  worths = plain_worths(game)
  expect worths.count(worth => worth <= chosen) >= min(3, worths.size)
}

fn triples_among(count: Int) -> F64 { F64(count * (count - 1) * (count - 2) / 6) }

test "Duckling plays as well as the best of three random moves would, and no better" {
  game = game_from(:choppy, [3, 14, 15, 9])
  worths = plain_worths(game)
  chosen = List.filled_by(1000, seed => {
    plain_worth(game, Rival.duckling.choose(game, seed) else panic("the game is over"), 0)
  })

  // Weighing two moves or four would shift one of these shares by a tenth.
  for limit in worths {
    expected = triples_among(worths.count(worth => worth <= limit)) / triples_among(worths.size)
    expect (F64(chosen.count(worth => worth <= limit)) / 1000.0 - expected).abs() < 0.04
  }
}

// How many of twelve games the first rival wins, taking each side in turn.
fn wins(one: Rival, other: Rival) -> Int {
  var count = 0
  for seed in 0..12 {
    side = if seed % 2 == 0 { Side.sun } else { Side.moon }
    var game = game_from(Water.all[seed % 3], [u8(seed), u8(seed * 7)])
    while (if game.turn() == side { one } else { other }).choose(game, seed) is some(move) {
      game.play(move)
    }

    if game.winner() == side { count += 1 }
  }

  count
}

test "each rival usually beats the one before it" {
  expect wins(:heron, :duckling) >= 8
  expect wins(:loon, :heron) >= 8
}
