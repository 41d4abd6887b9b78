// Games for the tests to use.
import ../game { Game }
import ../notation
import ../round { Water }
import ../song { Move }

// One game in three forms, each written out by hand: the notes as they're placed, with beats
// counted from 1, the text in a save or a link, and the tune that the ring shows.
pub data Sample { notes: List<(Text, Int)>, text: Text, tune: Text }

pub fn Sample.link(self) -> Text { "/?round={@text}" }

// A finished round on Calm that has all six notes. Moon wins it.
pub const long_game = Sample {
  notes: [
    ("mi", 1), ("re", 8), ("sol", 5), ("fa", 10), ("mi", 15), ("la", 12),
    ("do", 14), ("la", 3), ("mi", 9), ("fa", 2), ("mi", 7), ("re", 16),
  ],
  text: "calm-a3h2e5j4o3l6n1c6i3b4g3p2",
  tune: "mi fa la - sol - mi re mi fa - la - do mi re",
}

// The long game's opening.
pub const three_notes = Sample {
  notes: [("mi", 1), ("re", 8), ("sol", 5)],
  text: "calm-a3h2e5",
  tune: "mi - - - sol - - re - - - - - - - -",
}

// Every odd beat gets do or la, and then no note can lead from one to the next. Moon wins.
pub const short_game = Sample {
  notes: [
    ("do", 1), ("la", 3), ("do", 5), ("la", 7), ("do", 9), ("la", 11), ("do", 13), ("la", 15),
  ],
  text: "calm-a1c6e1g6i1k6m1o6",
  tune: "do - la - do - la - do - la - do - la -",
}

pub const one_note = Sample {
  notes: [("sol", 4)],
  text: "breezy-d5",
  tune: "- - - sol - - - - - - - - - - - -",
}

// This stands for whatever another tab has played.
pub const other_game = Sample {
  notes: [("mi", 3), ("re", 5), ("do", 7)],
  text: "choppy-c3e2g1",
  tune: "- - mi - re - do - - - - - - - - -",
}

// Moon has nine legal notes after these. By the plain search, fa on beat 3 and la on beat 5 tie for
// the widest lead, and la on beat 6 is the best after three more turns.
pub const crossroads = "choppy-a3h4j3l6n1"

// Moon has eleven legal notes after these on Calm, and none on Choppy.
pub const lost_on_choppy: List<(Text, Int)> = [
  ("mi", 12), ("la", 4), ("mi", 14), ("la", 9), ("mi", 2), ("la", 6), ("mi", 16),
]

// Plays a game in which each number picks one of the legal moves.
pub fn game_from(water: Water, picks: [u8]) -> Game {
  var game = Game(water)
  for pick in picks {
    choices = game.song.choices(game.turn())
    if choices.is_empty() { break }
    game.play(choices[pick % choices.size])
  }

  game
}

pub fn written(text: Str) -> Game { notation.read(text) else panic("that isn't a game") }

// Each move as its note and its beat, which is counted from 1.
pub fn named(moves: [Move]) -> Text {
  moves.map(move => "{move.note.name} {move.beat + 1}").join(", ")
}
