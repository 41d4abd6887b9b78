// Threads across the water join the beats that are sung at the same time.
import ./geometry { point_at }
import ./round { Beat, all_beats, are_neighbors }
import ./session

const inner_edge = 32.4

// The threads of the beat that's being aimed at are lit, or else those of the latest move.
pub view Threads(aim: Beat?) {
  live lit = if aim is none { session.current.song.moves.last()?.beat } else { aim }

  for from in all_beats() {
    for to in session.current.song.spacing.partners(from).filter(other => other > from) {
      <path
        class="thread"
        class.lit={session.refusal is none and (@lit == from or @lit == to)}
        d={curve(from, to)}
      />
    }
  }
  if session.refusal is some(conflict) and conflict.trouble != :taken {
    <path class="snag" d={curve(conflict.tried.beat, conflict.placed.beat)}/>
  }
}

pub fn curve(from: Beat, to: Beat) -> Text {
  (a, b) = (point_at(from, inner_edge), point_at(to, inner_edge))
  bend = if are_neighbors(from, to) { 26.0 } else { 15.0 }
  (near_a, near_b) = (point_at(from, bend), point_at(to, bend))
  "M{a.x} {a.y}C{near_a.x} {near_a.y} {near_b.x} {near_b.y} {b.x} {b.y}"
}
