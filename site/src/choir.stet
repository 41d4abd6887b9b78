// The synthesizer, which builds each voice and the lake from the browser's audio nodes.
import browser
import ./round { Voice }
import ./score { Tone, tick_ms }
import ./timbre

const tick_seconds = F64(tick_ms) / 1000.0

// `pan` runs from -1 on the left to 1 on the right. The others are in hertz.
data Singer { pan: F64, vibrato: F64, brightness: F64 }

table singer_of(voice: Voice) -> Singer {
  :first  => Singer { pan: -0.55, vibrato: 5.6, brightness: 5200.0 }
  :second => Singer { pan: 0.55, vibrato: 5.0, brightness: 2400.0 }
  :third  => Singer { pan: 0.0, vibrato: 4.5, brightness: 3200.0 }
}

// The nodes that sing one tone.
type Throat {
  tone: Tone,
  cords: OscillatorNode,
  vibrato: OscillatorNode,
  vibrato_cents: GainNode,
  lips: BiquadFilterNode,
  breath: GainNode,
}

// A piece that's ready to be sung. All of its voices come out of `output`.
pub type Choir { pub readonly output: GainNode, throats: List<Throat> }

// This can take a second on a slow device, so choose the time for `sing` afterward.
pub fn Choir.new(context: BaseAudioContext, tones: [Tone]) -> Choir {
  output = GainNode(context)
  Choir { output, throats: tones.map(tone => Throat(context, tone, output)) }
}

pub fn Choir.sing(self, from: F64) {
  for throat in @throats {
    start = from + F64(throat.tone.start) * tick_seconds
    end = from + F64(throat.tone.end) * tick_seconds
    throat.vibrate(start, end)
    throat.open_mouth(start)
    throat.breathe(start, end)
  }
}

fn Throat.new(context: BaseAudioContext, tone: Tone, output: GainNode) -> Throat {
  singer = singer_of(tone.voice)
  var strengths = timbre.harmonics(tone)
  strengths.insert(0, 0.0)  // The browser's list begins with a constant term.
  vowel = PeriodicWave(context, imag: strengths, disable_normalization: true)

  cords = OscillatorNode(context, frequency: timbre.hertz(tone), periodic_wave: vowel)
  vibrato = OscillatorNode(context, frequency: singer.vibrato)
  vibrato_cents = GainNode(context)
  lips = BiquadFilterNode(context, type: :lowpass)
  breath = GainNode(context, gain: 0)
  place = StereoPannerNode(context, pan: singer.pan)

  vibrato.connect(vibrato_cents)
  vibrato_cents.connect(cords.detune)
  cords.connect(lips)
  lips.connect(breath)
  breath.connect(place)
  place.connect(output)
  Throat { tone, cords, vibrato, vibrato_cents, lips, breath }
}

// A singer slides up to the pitch, and then lets a vibrato grow.
fn Throat.vibrate(self, start: F64, end: F64) {
  @cords.detune.set_value_at_time(-35, start)
  @cords.detune.linear_ramp_to_value_at_time(0, start + 0.06)
  @vibrato_cents.gain.set_value_at_time(3, start)
  @vibrato_cents.gain.linear_ramp_to_value_at_time(18, start + 0.4)
  for oscillator in [@cords, @vibrato] {
    oscillator.start(start)
    oscillator.stop(end)
  }
}

fn Throat.open_mouth(self, start: F64) {
  @lips.frequency.set_value_at_time(500, start)
  @lips.frequency.exponential_ramp_to_value_at_time(singer_of(@tone.voice).brightness, start + 0.11)
}

// A note is silent by its end, so that it's never sung against a note of the next beat.
fn Throat.breathe(self, start: F64, end: F64) {
  @breath.gain.set_value_at_time(0, start)
  @breath.gain.linear_ramp_to_value_at_time(0.16, start + 0.05)
  @breath.gain.linear_ramp_to_value_at_time(0.12, end - 0.08)
  @breath.gain.linear_ramp_to_value_at_time(0, end)
}

// Returns a node that sends the echoes of whatever it's given to `output`.
pub fn make_lake(context: BaseAudioContext, output: AudioNode) -> AudioNode {
  rate = context.sample_rate
  ears = [0, 1].map(ear => timbre.lake_response(rate, ear))
  response = AudioBuffer(length: ears[0].size, number_of_channels: 2, sample_rate: rate)
  for ear, samples in ears { response.copy_to_channel(samples, ear) }

  // Distance dulls a sound.
  air = BiquadFilterNode(context, type: :lowpass, frequency: 2200)
  shores = ConvolverNode(context, buffer: response, disable_normalization: true)
  air.connect(shores)
  shores.connect(output)
  air
}
