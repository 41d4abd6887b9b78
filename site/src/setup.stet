// Who is playing, and on what kind of water.
import ./chart { Side }
import ./rival { Rival }
import ./round { Water }

// With no rival, two people share the page, and `your_side` means nothing.
pub data Setup { rival: Rival? = :duckling, your_side: Side = :sun, water: Water = :calm }

pub fn Setup.rival_on(self, side: Side) -> Rival? {
  if side == @your_side { none } else { @rival }
}

// The sides aren't even, so you and a rival take turns at being Sun.
pub fn Setup.for_rematch(self) -> Setup {
  claim result.rival == @rival and result.water == @water
  claim (result.your_side == @your_side) == (@rival is none)

  if @rival is none { self } else { Setup { ..self, your_side: @your_side.other() } }
}

pub fn Setup.is_you(self, side: Side) -> Bool { @rival is not none and side == @your_side }

pub fn Setup.name(self, side: Side) -> Text {
  if @is_you(side) { "You" } else { @rival_on(side)?.label else side.label }
}
