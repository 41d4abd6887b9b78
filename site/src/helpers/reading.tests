// What a page test reads back. Beats are counted from 1, as the page shows them.
import test_tabs { BrowserTab, css }
import ../round { all_beats }

pub fn pad(tab: BrowserTab, beat: Int) -> Text {
  tab.attribute(css("#beat-{beat}"), "aria-label") else panic("the beat has no label")
}

pub fn lanterns(tab: BrowserTab) -> List<Text> { tab.texts(css(".lantern")) }

// The note on each beat, or a dash.
pub fn tune(tab: BrowserTab) -> Text {
  tab.texts(css(".lantern, .leaf")).map(note => if note == "" { "-" } else { note }).join(" ")
}

pub fn said(tab: BrowserTab) -> List<Text> { tab.texts(css(".commentary [role=status] > *")) }

pub fn players(tab: BrowserTab) -> List<Text> { tab.texts(css(".hand h2")) }

// The water that's named beside Listen. The voices' parts have to go by it, which shows in where
// the second voice comes in.
pub fn water(tab: BrowserTab) -> Text {
  name = tab.texts(css(".on-water .name")).join(" ")
  expect tab.attribute(css(".part.second .entry"), "x") == match name {
    "Calm" => "64"
    "Breezy" => "32"
    "Choppy" => "48"
    else => panic("the water has an unknown name")
  }

  name
}

pub fn offers_water(tab: BrowserTab) -> Bool { tab.count(css(".on-water button")) > 0 }

// All that the page shows of a game.
pub data Sight { players: List<Text>, water: Text, tune: Text, said: List<Text> }

pub fn look_at(tab: BrowserTab) -> Sight {
  Sight { players: players(tab), water: water(tab), tune: tune(tab), said: said(tab) }
}

pub fn is_looking_back(tab: BrowserTab) -> Bool { tab.is_visible("Earlier") }

// Who can force a win, and whose move it is.
pub fn verdict(tab: BrowserTab) -> List<Text> {
  tab.texts(css(".stepper header [role=status] > *"))
}

// The petals that are marked, each with its beat.
pub fn marked(tab: BrowserTab) -> Text {
  all_beats()
    .flat_map(beat => {
      tab.texts(css("#beat-{beat + 1} .marked")).map(note => "{note} {beat + 1}")
    })
    .join(", ")
}

pub fn boat_is_at(tab: BrowserTab, voice: Str, place: Str) -> Bool {
  (tab.attribute(css(".boat.{voice}"), "style") else "").contains(place)
}
