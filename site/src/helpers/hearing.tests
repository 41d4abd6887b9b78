// What the page has sent to the speaker.
import ../score { Tone }
import ../speaker { Speaker }

pub data SilentSpeaker {}

pub SilentSpeaker is Speaker {
  fn play(self, _tones: List<Tone>, _echo: F64) {}
  fn stop(self) {}
  fn set_muted(self, _is_muted: Bool) {}
}

// Each tone as its voice, its note and its ticks.
pub fn spelled(tones: [Tone]) -> Text {
  tones.map(tone => "{tone.voice.number}:{tone.note.name} {tone.start}-{tone.end}").join(", ")
}

// The latest piece that was sent to the speaker.
pub fn heard() -> Text {
  call = Speaker.play.calls.last() else panic("nothing was played")
  spelled(call.args.tones)
}
