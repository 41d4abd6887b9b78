import ./round { Voice }

fn sung(voice: Voice, note: Note) -> Tone { Tone { voice, note, start: 0, end: 1 } }

expect hertz(sung(:first, :sol)).round() == 440.0
expect hertz(sung(:third, :sol)).round() == 220.0

test "every note is equally loud" (voice: Voice, note: Note) {
  expect (harmonics(sung(voice, note)).sum(it => it * it) - 1.0).abs() < 0.001
}

test "the lake answers from its nearest shore, and then falls quiet" {
  response = lake_response(8000.0, 0)
  expect response.size == 24_000 and response[1520] > 0.4
  expect response[23_000..].all(sample => sample.abs() < 0.001)
  expect response.sum(sample => F64(sample * sample)) < 1.0
}
