// The page's one way to make a sound. It's a port, so that a test can hear what was played.
import browser
import ./choir { Choir }
import ./score { Tone }

pub port Speaker {
  // Replaces whatever is being sung. `echo` runs from 0 for none to 1 for the whole lake.
  play(tones: List<Tone>, echo: F64)
  stop()
  set_muted(is_muted: Bool)
}

// Notes are scheduled this far ahead, so that the first isn't cut short.
pub const lead_ms = 60

data Stage { context: AudioContext, volume: GainNode, lake: AudioNode }

// A browser allows sound only after a click or a key press, so this is made for the first note.
var stage: Stage? = none
var singing: GainNode? = none
var fading: GainNode? = none
var level = 1.0

pub data BrowserSpeaker {}

pub BrowserSpeaker is Speaker {
  fn play(self, tones: List<Tone>, echo: F64) { start_singing(tones, echo) }
  fn stop(self) { stop_singing() }
  fn set_muted(self, is_muted: Bool) {
    set_level(if is_muted { 0.0 } else { 1.0 })
  }
}

fn start_singing(tones: [Tone], echo: F64) {
  stop_singing()
  if @stage is none and window.supports("AudioContext") { @stage = make_stage() }
  Stage { context, volume, lake } = @stage else return
  if context.state != :running { wake(context) }

  voices = Choir(context, tones)
  to_lake = GainNode(context, gain: echo)
  voices.output.connect(volume)
  voices.output.connect(to_lake)
  to_lake.connect(lake)
  voices.sing(context.current_time + F64(lead_ms) / 1000.0)
  @singing = voices.output
}

// Cutting the voices off would click. So they fade, and are unplugged when the next ones stop.
fn stop_singing() {
  voices = @singing.take() else return
  voices.gain.set_target_at_time(0, voices.context.current_time, 0.012)
  if @fading is some(faded) { faded.disconnect() }
  @fading = voices
}

fn set_level(new_level: F64) {
  @level = new_level
  if @stage is some(it) {
    it.volume.gain.set_target_at_time(@level, it.context.current_time, 0.02)
  }
}

fn make_stage() -> Stage {
  context = AudioContext()
  volume = GainNode(context, gain: @level)
  volume.connect(context.destination)
  Stage { context, volume, lake: choir.make_lake(context, volume) }
}

// The browser suspends the sound if it began before any click, or if a phone call cut in. If it
// won't resume now, the next note asks again.
action wake(context: AudioContext) {
  restart if running

  await context.resume() catch _ { return }
}
