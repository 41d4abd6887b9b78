import ./helpers/games { game_from, long_game, named, written }

fn marks(text: Str) -> Text { named(winning_moves(written(text))) }

test marks {
  "calm-a3h2e5j4o3"       => "la 4"
  "calm-a3h2e5j4o3l6"     => "do 2, do 3"
  "calm-a3h2e5j4o3l6n1"   => "fa 2, la 3"
  "calm-a3h2e5j4o3l6n1c6" => ""
  long_game.text          => ""
  "calm-d5"               => "fa 1, fa 7, fa 9, fa 11, fa 13, fa 15"
  "breezy-a3m4j3f4"       => "do 4"
  "choppy-m3i4k3o4e3c6a1" => "fa 7, la 8"
}

test "on the empty ring, mi wins on every beat, and so does sol unless the water is calm" {
  water = each(Water.calm, Water.breezy, Water.choppy)
  game = Game(water)
  expect winning_moves(game) == game.song.choices(:sun)
    .filter(move => { move.note == :mi or (move.note == :sol and water != :calm) })
}

// Plays out every line on a real game.
fn plainly_wins(game: Game, move: Move) -> Bool {
  var next = copy game
  next.play(move)
  not next.song.choices(next.turn()).any(reply => plainly_wins(next, reply))
}

test "the solver agrees with a plain search, from the fifth note to the end" (
  water: Water,
  picks: [u8; 5],
  more: List<u8>,
) {
  game = game_from(water, picks[..] + more)
  expect winning_moves(game) == game.song.choices(game.turn()).filter(it => plainly_wins(game, it))
}
