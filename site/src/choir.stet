// The synthesizer, which builds each voice and the lake from the browser's audio nodes.
import browser
import ./round { Voice }
import ./score { Tone, tick_ms }
import ./timbre

const tick_seconds = F64(tick_ms) / 1000.0

// `pan` runs from -1 on the left to 1 on the right. The others are in hertz.
data Singer { pan: F64, vibrato: F64, brightness: F64 }

table singer_of(voice: Voice) -> Singer {
  :first  => Singer { pan: -0.55, vibrato: 5.6, brightness: 5200.0 }
  :second => Singer { pan: 0.55, vibrato: 5.0, brightness: 2400.0 }
  :third  => Singer { pan: 0.0, vibrato: 4.5, brightness: 3200.0 }
}

// Sings the tones from the time `from`, and returns the node that they all come out of.
pub fn sing(context: BaseAudioContext, tones: [Tone], from: F64) -> GainNode {
  choir = GainNode(context)
  for tone in tones {
    (start, end) = (from + F64(tone.start) * tick_seconds, from + F64(tone.end) * tick_seconds)
    singer = singer_of(tone.voice)
    lips = open_mouth(context, singer, start)
    breath = breathe(context, start, end)
    place = StereoPannerNode(context, pan: singer.pan)
    vibrate(context, tone, start, end).connect(lips)
    lips.connect(breath)
    breath.connect(place)
    place.connect(choir)
  }

  choir
}

// A singer slides up to the pitch, and then lets a vibrato grow.
fn vibrate(context: BaseAudioContext, tone: Tone, start: F64, end: F64) -> OscillatorNode {
  var strengths = timbre.harmonics(tone)
  strengths.insert(0, 0.0)  // The browser's list begins with a constant term.
  vowel = PeriodicWave(context, imag: strengths, disable_normalization: true)
  throat = OscillatorNode(context, frequency: timbre.hertz(tone), periodic_wave: vowel)
  throat.detune.set_value_at_time(-35, start)
  throat.detune.linear_ramp_to_value_at_time(0, start + 0.06)

  vibrato = OscillatorNode(context, frequency: singer_of(tone.voice).vibrato)
  cents = GainNode(context)
  cents.gain.set_value_at_time(3, start)
  cents.gain.linear_ramp_to_value_at_time(18, start + 0.4)
  vibrato.connect(cents)
  cents.connect(throat.detune)

  for oscillator in [throat, vibrato] {
    oscillator.start(start)
    oscillator.stop(end)
  }

  throat
}

fn open_mouth(context: BaseAudioContext, singer: Singer, start: F64) -> BiquadFilterNode {
  lips = BiquadFilterNode(context, type: :lowpass)
  lips.frequency.set_value_at_time(500, start)
  lips.frequency.exponential_ramp_to_value_at_time(singer.brightness, start + 0.11)
  lips
}

// A note is silent by its end, so that it's never sung against a note of the next beat.
fn breathe(context: BaseAudioContext, start: F64, end: F64) -> GainNode {
  breath = GainNode(context, gain: 0)
  breath.gain.set_value_at_time(0, start)
  breath.gain.linear_ramp_to_value_at_time(0.16, start + 0.05)
  breath.gain.linear_ramp_to_value_at_time(0.12, end - 0.08)
  breath.gain.linear_ramp_to_value_at_time(0, end)
  breath
}

// Returns a node that sends the echoes of whatever it's given to `output`.
pub fn make_lake(context: BaseAudioContext, output: AudioNode) -> AudioNode {
  rate = context.sample_rate
  ears = [0, 1].map(ear => timbre.lake_response(rate, ear))
  response = AudioBuffer(length: ears[0].size, number_of_channels: 2, sample_rate: rate)
  for ear, samples in ears { response.copy_to_channel(samples, ear) }

  // Distance dulls a sound.
  air = BiquadFilterNode(context, type: :lowpass, frequency: 2200)
  shores = ConvolverNode(context, buffer: response, disable_normalization: true)
  air.connect(shores)
  shores.connect(output)
  air
}
