// What's being sung now. The speaker is given a whole piece at once, and this counts along with it
// so that the picture can follow.
import ./score { Tone, tick_ms }
import ./speaker { Speaker, lead_ms }

pub table Occasion | echo: F64 {
  snippet          | 0.25
  rehearsal        | 0.4
  finale           | 0.75
}

pub data Performance { tones: List<Tone>, occasion: Occasion, tick: Int = 0 }

pub var performance: Performance? = none
pub var is_muted = false

pub action perform(tones: List<Tone>, occasion: Occasion = :snippet) {
  restart if running

  Speaker.play(tones, occasion.echo)
  @performance = Performance { tones, occasion }

  // Each tick is timed from the start, so that late timers don't add up.
  began = Clock.monotonic()
  for tick in 1..=(tones.map(tone => tone.end).max() else 0) {
    await sleep(Duration.from_ms(lead_ms + tick * tick_ms) - (Clock.monotonic() - began))
    if edit @performance is some(it) { it.tick = tick }
  }

  @performance = none
}

pub fn toggle_mute() {
  @is_muted = not @is_muted
  Speaker.set_muted(@is_muted)
}
