// Who is playing.
import ./chart { Side }
import ./rival { Rival }

// With no rival, two people share the page, and `your_side` means nothing.
pub data Lineup { rival: Rival? = :duckling, your_side: Side = :sun }

pub fn Lineup.rival_on(self, side: Side) -> Rival? {
  if side == @your_side { none } else { @rival }
}

// The sides aren't even, so you and a rival take turns at being Sun.
pub fn Lineup.for_rematch(self) -> Lineup {
  claim result.rival == @rival
  claim (result.your_side == @your_side) == (@rival is none)

  if @rival is none { self } else { Lineup { ..self, your_side: @your_side.other() } }
}

pub fn Lineup.is_you(self, side: Side) -> Bool { @rival is not none and side == @your_side }

pub fn Lineup.name(self, side: Side) -> Text {
  if @is_you(side) { "You" } else { @rival_on(side)?.label else side.label }
}
