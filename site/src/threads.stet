// Threads across the water join the beats that are sung at the same time.
import ./concert
import ./geometry { point_at }
import ./remarks
import ./round { Beat, all_beats, are_neighbors }
import ./session

const inner_edge = 32.4

pub view Threads(aim: Beat?) {
  for from in all_beats() {
    for to in session.water.partners(from).filter(other => other > from) {
      <path class="thread" class.lit={is_lit([from, to], aim)} d={curve(from, to)}/>
    }
  }
  if remarks.conflict is some(conflict) and conflict.trouble != :taken {
    <path class="snag" d={curve(conflict.tried.beat, conflict.placed.beat)}/>
  }
}

// While the round is sung, the lit threads join the voices. Otherwise they're those of the beat
// that's being aimed at, or of the latest move.
fn is_lit(ends: [Beat], aim: Beat?) -> Bool {
  if concert.round_tick is not none {
    return ends.all(end => concert.sounding.any(tone => tone.beat == end))
  }

  beat = if aim is none { session.shown.song.moves.last()?.beat } else { aim }
  remarks.conflict is none and ends.any(end => beat == end)
}

pub fn curve(from: Beat, to: Beat) -> Text {
  (a, b) = (point_at(from, inner_edge), point_at(to, inner_edge))
  bend = if are_neighbors(from, to) { 26.0 } else { 15.0 }
  (near_a, near_b) = (point_at(from, bend), point_at(to, bend))
  "M{a.x} {a.y}C{near_a.x} {near_a.y} {near_b.x} {near_b.y} {b.x} {b.y}"
}
