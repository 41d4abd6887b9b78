// The arithmetic of the sound: pitches, sung vowels and the lake's echo.
import random
import ./chart { Note }
import ./score { Tone }

// Do is the D above middle C, which puts all three voices in an easy range.
const do_hertz = 293.66
const highest_harmonic_hertz = 5000.0

pub fn hertz(tone: Tone) -> F64 { do_hertz * 2.0.pow(F64(tone.semitones()) / 12.0) }

// The mouth rings at these frequencies for the vowel in each note's name.
table formants(note: Note) -> (F64, F64, F64) {
  :do or :sol => (450.0, 800.0, 2830.0)
  :re         => (420.0, 1800.0, 2700.0)
  :mi         => (320.0, 2200.0, 2950.0)
  :fa or :la  => (780.0, 1150.0, 2800.0)
}

fn resonance(frequency: F64, center: F64) -> F64 {
  distance = (frequency - center) / (90.0 + center / 20.0)
  1.0 / (1.0 + distance * distance)
}

// The strength of each harmonic, from the fundamental up. Every vowel gets the same total power.
pub fn harmonics(tone: Tone) -> List<F64> {
  (low, middle, high) = formants(tone.note)
  count = (highest_harmonic_hertz / hertz(tone)).to_int_clamped(1, 64)
  strengths = List.filled_by(count, i => {
    frequency = F64(i + 1) * hertz(tone)
    mouth = resonance(frequency, low)
      + 0.7 * resonance(frequency, middle)
      + 0.3 * resonance(frequency, high)
    chest = if i == 0 { 0.4 } else { 0.02 }
    (mouth + chest) / F64(i + 1).pow(0.8)
  })

  total = strengths.sum(strength => strength * strength).sqrt()
  strengths.map(strength => strength / total)
}

const echo_seconds = 3.0

// When the sound comes back from each shore, and how loudly.
const shores = [(0.19, 0.5), (0.47, 0.26), (0.83, 0.13)]

// What the lake would give back for one click: a few clear echoes, in a wash that dies away.
// Each ear hears its own version, which makes the space sound wide.
pub fn lake_response(sample_rate: F64, ear: Int) -> List<F32> {
  var rng = random.new(ear)
  wash = (1.2 / sample_rate).sqrt()
  var samples = List.filled_by(sample_at(echo_seconds, sample_rate), i => {
    F32(rng.normal() * wash * (-2.1 * F64(i) / sample_rate).exp())
  })

  for (seconds, loudness) in shores {
    samples[sample_at(seconds * (1.0 + 0.08 * F64(ear)), sample_rate)] += F32(loudness)
  }

  samples
}

fn sample_at(seconds: F64, sample_rate: F64) -> Size {
  (seconds * sample_rate).round().to_int() else panic("the sample rate isn't a number")
}
