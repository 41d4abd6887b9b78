import ./helpers/games { game_from }

test "a game reads back as it was written" (water: Water, picks: List<u8>) {
  game = game_from(water, picks)
  expect read(write(game)) == game
}

test "a text that's damaged or breaks a rule is refused" {
  expect read("calm-a3e6")?.song.moves == [Move { beat: 0, note: :mi }, Move { beat: 4, note: :la }]
  expect read(each("", "calm", "wild-a3", "calm-a", "calm-q1", "calm-a0", "calm-a7", "calm-é"))
    is none
  expect read(each("calm-a2", "calm-a3a2", "calm-a3e4", "calm-a3p6")) is none
}

test "whatever is read is written the same way" (moves: Text) {
  if read("calm-{moves}") is some(game) { expect write(game) == "calm-{moves}" }
}
