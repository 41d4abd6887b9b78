import ./chart { Note }
import ./helpers/games { game_from, named, written }
import ./round { Voice }

// Judges a tune by singing it through twice. It shares no code with the chart.
fn sounds_right(water: Water, moves: [Move]) -> Bool {
  pitches = Map.of(moves, move => (Int(move.beat), move.note.semitones))
  if pitches.size < moves.size { return false }
  for tick in 16..32 {
    chord = Voice.all.filter_map(voice => pitches.get((tick - water.entry(voice)) % 16))
    if chord.any(a => chord.any(b => a - b is 1 | 2 | 6)) { return false }
    from = pitches.get(tick % 16) else continue
    to = pitches.get((tick + 1) % 16) else continue
    if from == to or (from - to).abs() > 4 { return false }
  }

  true
}

test "a move is accepted just when the round still sounds right" (water: Water, picks: List<u8>) {
  game = game_from(water, picks)
  for beat in round.all_beats() {
    for note in Note.all {
      move = Move { beat, note }
      expect (game.song.conflict(move) is none) == sounds_right(water, game.song.moves + [move])
    }
  }
}

test "a side can't play the other's notes" {
  var game = Game(:calm)
  expect game.play(Move { beat: 0, note: :re }) fails OutOfTurn {}
  game.play(Move { beat: 0, note: :do })
  expect game.play(Move { beat: 6, note: :do }) fails OutOfTurn {}
}

test "sixteen turns always give a winner" (water: Water, pick: u8) {
  game = game_from(water, [pick; 16])
  expect game.winner() == if game.song.moves.size % 2 == 1 { Side.sun } else { Side.moon }
}

test "taking back a move takes back the reply too" {
  var game = game_from(:calm, [1, 2, 3, 4])
  game.take_back(:sun)
  expect game == game_from(:calm, [1, 2])
  game.take_back(:moon)
  game.take_back(:moon)
  expect game == game_from(:calm, [1])
}

test "the water can be changed just when the round still sounds right there" (
  from: Water,
  to: Water,
  picks: List<u8>,
) {
  game = game_from(from, picks)
  moved = game.on_water(to) catch conflict {
    pair = [conflict.tried, conflict.placed]
    expect pair.all(move => game.song.moves.has(move)) and not sounds_right(to, pair)
    return
  }

  expect moved.song.water == to and moved.song.moves == game.song.moves
  expect sounds_right(to, game.song.moves)
}

test "a water is refused for the first note that couldn't have been placed there" {
  (text, water, pair) = each(
    ("calm-a3c2", Water.breezy, "re 3, mi 1"),
    ("calm-o3b4", Water.choppy, "fa 2, mi 15"),
    ("choppy-a3e2", Water.calm, "re 5, mi 1"),
    ("calm-a3j6l5c2", Water.breezy, "sol 12, la 10"),
  )

  _ = written(text).on_water(water) catch conflict {
    expect conflict.trouble == :clash and named([conflict.tried, conflict.placed]) == pair
    return
  }

  panic("the water wasn't refused")
}
