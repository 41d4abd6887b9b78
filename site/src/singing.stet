// Sings the game that's on the ring: a note that has just arrived, or the whole round.
import ./concert { Occasion }
import ./remarks
import ./score
import ./session
import ./song { Move }

pub live can_listen = not session.shown.song.moves.is_empty()

// The last note of a game brings on the whole round.
pub fn sing_arrival(move: Move) {
  if session.shown.winner() is none {
    concert.perform(score.arrival(session.shown.song, move))
  } else {
    sing_round()
  }
}

pub fn sing_round() {
  remarks.clear()
  occasion: Occasion = if session.shown.winner() is none { :rehearsal } else { :finale }
  concert.perform(score.whole_round(session.shown.song, occasion.laps), occasion: occasion)
}

pub fn toggle_listening() {
  if not @can_listen { return }
  if concert.round_tick is none { sing_round() } else { concert.hush() }
}
