// When the rival answers. Every open tab works out the same answer, and the first to be ready saves
// it.
import storage
import ./background
import ./concert
import ./keeping
import ./playing
import ./session

// The rival leaves time for the last note to be heard.
const thinking_time = 1500ms

// The tab that moved gets this long to answer, so that it's the one that sings. It may have closed.
const head_start = 1s

// One tab flips this to ask the others to wait, and they count how often they've been asked.
live flag = storage.slot("wait", false, shows_notice: false, on.outside_change: note_request())
var requests_to_wait = 0

fn note_request() { @requests_to_wait += 1 }

pub fn ask_others_to_wait() { @flag.set(not @flag.value) }

task answer {
  restart on session.showing, keeping.seed, @requests_to_wait

  rival = session.lineup.rival_on(session.turn) else return
  await sleep(if keeping.is_following { thinking_time + head_start } else { thinking_time })
  move = await background.think(rival, session.current, keeping.seed) else return
  await until concert.round_tick is none
  if not keeping.catch_up() { playing.attempt(move, keeping.seed) }
}

// The rival doesn't interrupt the round from another tab either. This asks again at every tick, so
// the wait ends soon after this tab is closed.
task delay_other_answers {
  run while concert.round_tick is not none and not keeping.is_following
  restart on concert.round_tick

  if session.winner is none and not session.can_move { ask_others_to_wait() }
}
