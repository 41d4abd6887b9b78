// A game as a short text, for links and for saving. In "calm-a3e6", the water is calm, and each
// move is a letter for its beat and a digit for its note.
import ./chart { Note }
import ./game { Game }
import ./round { Beat, Water }
import ./song { Move }

pub spec fn spells_game(text: [u8], game: Game) -> Bool {
  (water_name, some(moves)) = text.cut('-') else return false
  water_name == game.song.water.name and spells_moves(moves, game.song.moves)
}

pub spec fn spells_moves(text: [u8], moves: [Move]) -> Bool {
  text.size == 2 * moves.size and every i, move in moves {
    text[2 * i] == 'a' + move.beat and text[2 * i + 1] == '1' + Int(move.note)
  }
}

pub fn write(game: Game) -> Text {
  claim never panics
  claim terminates
  claim spells_game(result, game)

  moves = game.song.moves.map(move => "{Char('a' + u8(move.beat))}{Int(move.note) + 1}")
  prove every i, move in game.song.moves { spells_moves(moves[i], [move]) }
  prove every count in 0..=moves.size {
    spells_moves(moves[..count].join(""), game.song.moves[..count])
  }

  "{game.song.water.name}-{moves.join("")}"
}

// The moves are played again one by one, so a text that breaks a rule gives none.
pub fn read(text: Str) -> Game? {
  claim never panics
  claim terminates

  // A text gives the game that it spells, if there is one, and never any other.
  claim if result is some(found) { spells_game(text, found) }
  claim every meant: Game {
    if spells_game(text, meant) { result == meant }
  }

  (water_name, some(moves)) = text.cut('-') else return none
  var game = Game(try Water.from_name(water_name))
  for at, written in moves.bytes.chunks(2) {
    invariant game.song.water.name == water_name and game.song.moves.size == at

    // The text that has been read spells the moves that have been played.
    invariant 2 * at <= moves.size and spells_moves(moves.bytes[..2 * at], game.song.moves)

    [letter, digit] = written else return none
    move = Move { beat: try Beat.of(Int(letter) - 'a'), note: try Note.all.get(Int(digit) - '1') }
    game.play(move) catch _ { return none }
  }

  game
}

pub proof fn reads_back(game: Game) { claim read(write(game)) == game }
