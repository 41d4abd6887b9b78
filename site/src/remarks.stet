// The page makes one remark at a time, a refusal or a hint. Each is said, marked and sung.
import ./concert
import ./round { Water }
import ./score
import ./session
import ./song { Conflict, Move }

pub type Remark = refused_note(Conflict) | refused_water(Water, Conflict) | hint(Move)

pub var latest: Remark? = none

// The two notes that are at fault, whichever was refused.
pub live conflict: Conflict? = match @latest {
  some(:refused_note(found)) | some(:refused_water(_, found)) => found
  some(:hint(_)) | none => none
}

pub live hint: Move? = if @latest is some(:hint(move)) { move } else { none }

pub fn make(remark: Remark) {
  @latest = remark
  concert.perform(match remark {
    :refused_note(conflict) => score.refusal(session.water, conflict)
    :refused_water(water, conflict) => score.refusal(water, conflict)
    :hint(move) => score.single(move.note)
  })
}

pub fn clear() { @latest = none }
