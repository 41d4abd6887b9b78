// What the page tests do, and what they read back. Beats are counted from 1, as the page shows
// them.
import random { Rng }
import test_tabs { BrowserTab, css, open_tab, wait }
import ./round { all_beats }
import ./score { Tone }
import ./speaker { Speaker }

pub fn begin(tab: BrowserTab, options: [Str]) {
  tab.click("New game")
  for option in options { tab.click(option) }
  tab.click("Begin")
}

pub fn pick<T: Copy>(edit rng: Rng, options: [T]) -> T { options[rng.below(options.size)] }

// A rival is chosen first, since friends can't choose a side.
pub fn begin_any(tab: BrowserTab, edit rng: Rng) {
  side = pick(edit rng, ["Sun", "Moon"])
  rival = pick(edit rng, ["Duckling", "Heron", "Loon", "A friend"])
  begin(tab, ["Duckling", side, rival, pick(edit rng, ["Calm", "Breezy", "Choppy"])])
}

pub fn open_for_two() -> BrowserTab {
  tab = open_tab("/")
  begin(tab, ["A friend"])
  tab
}

// Skips ahead in a game that has just begun, by writing these moves into its save.
pub fn skip_to(tab: BrowserTab, water: Str, moves: Str) {
  saved = tab.stored(:local, "game") else panic("no game has begun")
  tab.store(:local, "game", saved.replace("{water}-", "{water}-{moves}"))
  tab.reload()
}

pub fn put(tab: BrowserTab, note: Str, beat: Int) {
  tab.click("Choose {note}")
  tab.click(css("#beat-{beat}"))
}

pub fn pad(tab: BrowserTab, beat: Int) -> Text {
  tab.attribute(css("#beat-{beat}"), "aria-label") else panic("the beat has no label")
}

pub fn said(tab: BrowserTab) -> List<Text> { tab.texts(css(".commentary [role=status] > *")) }

pub fn lanterns(tab: BrowserTab) -> List<Text> { tab.texts(css(".lantern")) }

// Each tone as its voice, its note and its ticks.
pub fn spelled(tones: [Tone]) -> Text {
  tones.map(tone => "{tone.voice.number}:{tone.note.name} {tone.start}-{tone.end}").join(", ")
}

// The latest piece that was sent to the speaker.
pub fn heard() -> Text {
  call = Speaker.play.calls.last() else panic("nothing was played")
  spelled(call.args.tones)
}

pub data SilentSpeaker {}

pub SilentSpeaker is Speaker {
  fn play(self, _tones: List<Tone>, _echo: F64) {}
  fn stop(self) {}
  fn set_muted(self, _is_muted: Bool) {}
}

// Every odd beat gets do or la, and then no note can lead from one to the next. Moon wins.
pub fn play_short_game(tab: BrowserTab) {
  for beat in [1, 5, 9, 13] {
    put(tab, "do", beat)
    put(tab, "la", beat + 2)
  }
}

// A round on Calm that has all six notes. Moon wins it.
pub const long_game: List<(Text, Int)> = [
  ("mi", 1), ("re", 8), ("sol", 5), ("fa", 10), ("mi", 15), ("la", 12),
  ("do", 14), ("la", 3), ("mi", 9), ("fa", 2), ("mi", 7), ("re", 16),
]

pub const long_game_link = "/?round=calm-a3h2e5j4o3l6n1c6i3b4g3p2"
pub const long_game_tune = "mi fa la - sol - mi re mi fa - la - do mi re"

pub fn play(tab: BrowserTab, moves: [(Text, Int)]) {
  for (note, beat) in moves { put(tab, note, beat) }
}

// The note on each beat, or a dash.
pub fn tune(tab: BrowserTab) -> Text {
  tab.texts(css(".lantern, .leaf")).map(note => if note == "" { "-" } else { note }).join(" ")
}

// Two friends have just played the long game.
pub fn open_finished() -> BrowserTab {
  tab = open_for_two()
  skip_to(tab, "calm", long_game_link.cut('-').1 else panic("the link has no moves"))
  tab
}

pub fn look_back(tab: BrowserTab) {
  tab.click("Look back")
  wait(1s)
}

pub fn is_looking_back(tab: BrowserTab) -> Bool { tab.is_visible("Earlier") }

// Who can force a win, and whose move it is.
pub fn verdict(tab: BrowserTab) -> List<Text> {
  tab.texts(css(".stepper header [role=status] > *"))
}

// The petals that are marked, each with its beat.
pub fn marked(tab: BrowserTab) -> Text {
  all_beats()
    .flat_map(beat => {
      tab.texts(css("#beat-{beat + 1} .marked")).map(note => "{note} {beat + 1}")
    })
    .join(", ")
}

// Goes to just before the note that was placed at this step.
pub fn jump_to(tab: BrowserTab, step: Int) {
  tab.click(css(".note-list li:nth-child({step + 1}) button"))
}

pub fn players(tab: BrowserTab) -> List<Text> { tab.texts(css(".hand h2")) }

// Each water has its own number of beats before the second voice comes in.
pub fn water(tab: BrowserTab) -> Text {
  match tab.attribute(css(".part.second .entry"), "x") else panic("the voice has no entry") {
    "64" => "Calm"
    "32" => "Breezy"
    "48" => "Choppy"
    else => panic("the voice comes in at an unknown beat")
  }
}

// Puts the note that's held on the first lily that takes it, if it's a person's turn.
pub fn put_anywhere(tab: BrowserTab) {
  if tab.count(css(".fits")) > 0 { tab.click(css(".fits:not(.fits ~ *)")) }
}

pub fn finish(tab: BrowserTab) {
  while not tab.is_visible("Play again") {
    if tab.count(css(".fits")) > 0 { put_anywhere(tab) } else { wait(2s) }
  }
}

// All that the page shows of a game.
pub data Sight { players: List<Text>, water: Text, tune: Text, said: List<Text> }

pub fn look_at(tab: BrowserTab) -> Sight {
  Sight { players: players(tab), water: water(tab), tune: tune(tab), said: said(tab) }
}

// The water's name beside Listen.
pub fn named_water(tab: BrowserTab) -> Text { tab.texts(css(".on-water .name")).join(" ") }

pub fn offers_water(tab: BrowserTab) -> Bool { tab.count(css(".on-water button")) > 0 }

pub fn choose_water(tab: BrowserTab, label: Str) {
  tab.click("Water: {named_water(tab)}")
  tab.click(label)
}
