// What the page says about the game, in words that need no musical training.
import ./chart { Note }
import ./round { Water, beat_count }
import ./song { Conflict, Move, Trouble }

pub fn name_move(move: Move) -> Text { "“{move.note.name}” on beat {move.beat + 1}" }

// Each note is named once, with all of its beats.
pub fn name_moves(moves: [Move]) -> Text {
  Note.all
    .filter_map(note => {
      beats = moves.filter(move => move.note == note).map(move => "{move.beat + 1}")
      some("“{note.name}” on {try name_beats(beats)}")
    })
    .join("; ")
}

fn name_beats(beats: [Text]) -> Text? {
  last = try beats.last()
  if beats.size == 1 { return "beat {last}" }
  if beats.size == beat_count { return "every beat" }
  "beats {beats[..beats.size - 1].join(", ")} and {last}"
}

pub fn describe_water(water: Water) -> Text {
  "Voices follow {water.second} and {water.third} beats behind"
}

pub table name_trouble(trouble: Trouble) -> Str {
  :taken  => "That beat is taken"
  :clash  => "Those two clash"
  :leap   => "Too far to leap"
  :repeat => "The tune has to move"
}

pub fn explain(conflict: Conflict) -> Text {
  (tried, placed) = (name_move(conflict.tried), name_move(conflict.placed))
  place = if (conflict.tried.beat - conflict.placed.beat).abs() > 1 {
    ", where the loop joins up"
  } else {
    ""
  }

  match conflict.trouble {
    :taken => "There's no room for {tried}, because of {placed}."
    :clash => "One voice would sing {tried} while another sings {placed}."
    :leap => "It's more than two steps between {tried} and {placed}{place}."
    :repeat => "You can't have {tried} next to {placed}{place}."
  }
}
