import ./chart { Note }
import ./round { Voice }
import ./sample_games { game_from }

// Judges a tune by singing it through twice. It shares no code with the chart.
fn sounds_right(spacing: Spacing, moves: [Move]) -> Bool {
  pitches = Map.of(moves, move => (Int(move.beat), move.note.semitones))
  if pitches.size < moves.size { return false }
  for tick in 16..32 {
    chord = Voice.all.filter_map(voice => pitches.get((tick - spacing.entry(voice)) % 16))
    if chord.any(a => chord.any(b => a - b is 1 | 2 | 6)) { return false }
    from = pitches.get(tick % 16) else continue
    to = pitches.get((tick + 1) % 16) else continue
    if from == to or (from - to).abs() > 4 { return false }
  }

  true
}

test "a move is accepted just when the round still sounds right" (
  spacing: Spacing,
  picks: List<u8>,
) {
  game = game_from(spacing, picks)
  for beat in round.all_beats() {
    for note in Note.all {
      move = Move { beat, note }
      expect (game.song.conflict(move) is none) == sounds_right(spacing, game.song.moves + [move])
    }
  }
}

test "a side can't play the other's notes" {
  var game = Game(:calm)
  expect game.play(Move { beat: 0, note: :re }) fails OutOfTurn {}
  game.play(Move { beat: 0, note: :do })
  expect game.play(Move { beat: 6, note: :do }) fails OutOfTurn {}
}

test "sixteen turns always give a winner" (spacing: Spacing, pick: u8) {
  game = game_from(spacing, [pick; 16])
  expect game.winner() == if game.song.moves.size % 2 == 1 { Side.sun } else { Side.moon }
}

test "taking back a move takes back the reply too" {
  var game = game_from(:calm, [1, 2, 3, 4])
  game.take_back(:sun)
  expect game == game_from(:calm, [1, 2])
  game.take_back(:moon)
  game.take_back(:moon)
  expect game == game_from(:calm, [1])
}
