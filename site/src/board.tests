// Page tests of the chart, the threads, the preview and the note that's held.
import test_tabs { BrowserTab, css, open_tab, wait }
import ./helpers/games { crossroads, short_game }
import ./helpers/hearing { SilentSpeaker, heard }
import ./helpers/opening { open_for_two, skip_to }
import ./helpers/pressing { begin, play, put }
import ./helpers/reading { tune }
import ./speaker { Speaker }
import ./threads { curve }

with test_tabs, Speaker = SilentSpeaker {}

test "the chart shows the allowed pairs and leaps" {
  tab = open_for_two()
  pairs = tab.texts(css(".pairs .square")).chunks(6).map(row => row.join(""))
  leaps = tab.texts(css(".leaps .square")).chunks(6).map(row => row.join(""))
  expect pairs == ["✓×✓✓✓✓", "×✓×✓✓✓", "✓×✓×✓✓", "✓✓×✓×✓", "✓✓✓×✓×", "✓✓✓✓×✓"]
  expect leaps == ["×✓✓×××", "✓×✓✓××", "✓✓×✓✓×", "×✓✓×✓✓", "××✓✓×✓", "×××✓✓×"]
}

test "a refusal marks its square of the chart, and joins its two beats" {
  tab = open_for_two()
  put(tab, "mi", 1)
  put(tab, "fa", 13)
  expect tab.count(css(".square.at-fault")) == 1
  expect tab.count(css(".pairs tr:nth-child(4) td:nth-of-type(3) .at-fault")) == 1
  expect tab.attribute(css(".snag"), "d") == curve(12, 0)
  put(tab, "la", 2)
  expect tab.count(css(".square.at-fault")) == 1
  expect tab.count(css(".leaps tr:nth-child(3) td:nth-of-type(6) .at-fault")) == 1
}

fn marked_square(tab: BrowserTab) -> Text { tab.name_of(css(".square.at-fault")) }

test "a refused leap marks its square in the order that's sung, and a clash the refused note's" {
  (mi_beat, note, beat, square) = each(
    (1, "la", 2, "mi then la"),
    (2, "la", 1, "la then mi"),
    (16, "la", 1, "mi then la"),
    (1, "la", 16, "la then mi"),
    (1, "re", 5, "re with mi"),
  )

  tab = open_for_two()
  put(tab, "mi", mi_beat)
  put(tab, note, beat)
  expect marked_square(tab) == "{square}: not allowed"
}

test "all round the ring, the square that a refused leap marks plays what the refusal did" {
  beat = each(0..16)
  (placed, tried) = [("do", "fa"), ("sol", "re"), ("mi", "la"), ("do", "la")][beat % 4]
  tab = open_for_two()
  put(tab, placed, beat + 1)
  for neighbor in [beat + 1, beat + 15] {
    put(tab, tried, neighbor % 16 + 1)
    (refusal, plays) = (heard(), Speaker.play.calls.size)
    tab.click(css(".square.at-fault"))
    expect Speaker.play.calls.size == plays + 1 and heard() == refusal
  }
}

test "aiming at a lily lights its threads, and loosens the petals that would fall" {
  tab = open_for_two()
  tab.click("Choose mi")
  tab.hover(css("#beat-1"))
  expect tab.count(css(".thread")) == 24 and tab.count(css(".thread.lit")) == 3
  expect tab.texts(css("#beat-1 .preview")) == ["mi"]
  expect tab.texts(css("#beat-13 .loose")) == ["re", "fa"]
  expect tab.count(css(".loose.sun")) == 5 and tab.count(css(".loose.moon")) == 11
  tab.hover(css("h1"))
  expect tab.count(css(".loose, .preview, .lit")) == 0
}

test "on other water, the petals that are loosened are the ones that fall" {
  tab = open_for_two()
  begin(tab, ["Choppy"])
  tab.click("Choose mi")
  tab.hover(css("#beat-1"))
  loose = List.filled_by(15, i => tab.texts(css("#beat-{i + 2} .loose")).join(" "))
  expect loose.join(",") == "mi la,,re fa,,re fa,,,re fa,,,re fa,,re fa,,mi la"
  tab.click(css("#beat-1"))
  for i, fallen in loose {
    expect tab.texts(css("#beat-{i + 2} .petal:not(.fallen)")).join(" ")
      == ["do", "re", "mi", "fa", "sol", "la"].filter(note => not fallen.contains(note)).join(" ")
  }
}

test "the latest move's threads lead to the beats that are sung with it" {
  tab = open_for_two()
  put(tab, "mi", 1)
  put(tab, "la", 3)
  for partner in [6, 10, 14] { expect tab.count(css(".lit[d='{curve(2, partner)}']")) == 1 }
}

test "after a refusal, a note that's chosen by key is previewed on the same lily" {
  tab = open_for_two()
  put(tab, "mi", 1)
  put(tab, "la", 2)
  tab.press("2")
  expect tab.texts(css("#beat-2 .preview")) == ["fa"]
}

test "a press that places nothing leaves the mouse or the keyboard aiming, but not a finger" {
  tab = open_tab("/")
  begin(tab, ["Loon", "Choppy"])
  skip_to(tab, crossroads)

  // The press comes before Loon's answer, or is refused after it. Sol fits there, but mi doesn't.
  wait(each(0s, 2s))
  tab.press("2")
  means = each("mouse", "keyboard", "finger")
  match means {
    "mouse" => tab.click(css("#beat-2"))
    "keyboard" => tab.press_in(css("#beat-2"), "enter")
    else => tab.tap(css("#beat-2"))
  }

  wait(2s)
  tab.press("3")
  expect tab.texts(css(".preview")).join("") == if means == "finger" { "" } else { "sol" }
}

test "a note that fits nowhere is swapped for one that does" {
  tab = open_for_two()
  play(tab, short_game.notes[..7])
  put(tab, "re", 15)
  expect tab.is_disabled("Choose do") and tab.attribute("Choose mi", "aria-pressed") == "true"

  // Nor can its key choose it.
  for key in ["2", "1"] { tab.press(key) }
  expect heard() == "1:mi 0-1"
}

test "each side keeps hold of the note that it chose, until a reload" {
  tab = open_for_two()
  play(tab, [("sol", 1), ("la", 4)])
  for beat in [7, 10] { tab.click(css("#beat-{beat}")) }
  expect tune(tab) == "sol - - la - - sol - - la - - - - - -"
  expect tab.attribute("Choose sol", "aria-pressed") == "true"
  tab.reload()
  expect tab.attribute("Choose do", "aria-pressed") == "true"
}
