// A game as a short text, for links and for saving. In "calm-a3e6", the water is calm, and each
// move is a letter for its beat and a digit for its note.
import ./chart { Note }
import ./game { Game }
import ./round { Beat, Spacing }
import ./song { Move }

pub fn write(game: Game) -> Text {
  moves = game.song.moves.map(move => "{Char('a' + u8(move.beat))}{Int(move.note) + 1}")
  "{game.song.spacing.name}-{moves.join("")}"
}

// The moves are played again one by one, so a text that breaks a rule gives none.
pub fn read(text: Str) -> Game? {
  (water, some(moves)) = text.cut('-') else return none
  var game = Game(try Spacing.from_name(water))
  for written in moves.bytes.chunks(2) {
    [letter, digit] = written else return none
    move = Move { beat: try Beat.of(Int(letter) - 'a'), note: try Note.all.get(Int(digit) - '1') }
    game.play(move) catch _ { return none }
  }

  game
}
