// What's being sung now. The speaker is given a whole piece at once, and this counts along with it
// so that the picture can follow.
import ./round { Beat, Voice, Water, beat_count }
import ./score { Tone, tick_ms }
import ./speaker { Speaker, lead_ms }

// A snippet is a few notes. On the other occasions, the voices go right round the ring.
pub table Occasion | echo: F64 | laps: u8 {
  snippet          | 0.25      | 0
  rehearsal        | 0.4       | 2
  finale           | 0.75      | 3
}

pub data Performance { tones: List<Tone>, occasion: Occasion, tick: Int = 0 }

pub var performance: Performance? = none
pub var is_muted = false

pub live is_finale = @performance?.occasion == :finale

pub live round_tick: Int? = if @performance is some(it) and it.occasion != :snippet {
  it.tick
} else {
  none
}

pub live sounding: List<Tone> =
  @performance.map(it => it.tones.filter(tone => tone.sounds_at(it.tick))) else []

// Where on the ring a voice is, if it's taking part.
pub fn beat_of(voice: Voice, water: Water) -> Beat? {
  Performance { tones, occasion, tick } = try @performance
  if occasion == :snippet {
    return (try tones.first_where(tone => tone.voice == voice and tone.end > tick)).beat
  }

  beats_sung = tick - water.entry(voice)
  if 0 <= beats_sung < beat_count * Int(occasion.laps) { water.beat_at(voice, tick) } else { none }
}

pub action perform(tones: List<Tone>, occasion: Occasion = :snippet) {
  restart if running

  Speaker.play(tones, occasion.echo)
  @performance = Performance { tones, occasion }

  // Each tick is timed from the start, so that late timers don't add up.
  began = Clock.monotonic()
  for tick in 1..=(tones.map(tone => tone.end).max() else 0) {
    await sleep(Duration.from_ms(lead_ms + tick * tick_ms) - (Clock.monotonic() - began))
    if edit @performance is some(it) { it.tick = tick }
  }

  @performance = none
}

pub fn hush() {
  perform.stop()
  Speaker.stop()
  @performance = none
}

pub fn toggle_mute() {
  @is_muted = not @is_muted
  Speaker.set_muted(@is_muted)
}
