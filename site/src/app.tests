// Page tests of placing a note, and of having one refused.
import test_tabs { css }
import ./helpers/games { long_game }
import ./helpers/opening { open_for_two, open_three_notes }
import ./helpers/pressing { play, put }
import ./helpers/reading { lanterns, pad, said, tune }

with test_tabs

test "a note becomes a lantern, and the petals that it rules out fall" {
  tab = open_for_two()
  expect tab.texts(css(".left")) == ["48 petals left", "48 petals left"]
  put(tab, "mi", 1)
  expect lanterns(tab) == ["mi"] and pad(tab, 1) == "Beat 1: Sun's mi"
  expect pad(tab, 16) == "Beat 16: open to do, re, fa, sol"
  expect tab.texts(css("#beat-13 .petal:not(.fallen)")) == ["do", "mi", "sol", "la"]
  expect tab.texts(css(".left")) == ["43 petals left", "37 petals left"]
  expect tab.texts(css(".hand.moon button small")) == ["12 beats", "12 beats", "13 beats"]
  expect said(tab) == ["Moon's turn", "Sun put “mi” on beat 1."]
}

test "only the side to move can choose, and the lilies that take its note are ringed" {
  tab = open_for_two()
  expect tab.is_disabled("Choose la")
  put(tab, "mi", 1)
  expect tab.is_disabled("Choose mi")
  tab.click("Choose la")
  expect tab.texts(css("#beat-3 .held")) == ["la"]
  expect tab.count(css(".fits")) == 13 and tab.count(css("#beat-2.fits")) == 0
}

test "each refusal names its pair, and costs no turn" {
  tab = open_for_two()
  put(tab, "mi", 1)
  put(tab, "fa", 13)
  expect said(tab) == [
    "Those two clash",
    "One voice would sing “fa” on beat 13 while another sings “mi” on beat 1.",
  ]
  expect tab.count(css(".at-fault.pad")) == 2
    and tab.count(css("#beat-1.at-fault, #beat-13.at-fault")) == 2
  put(tab, "la", 16)
  expect said(tab)[1]
    == "It's more than two steps between “la” on beat 16 and “mi” on beat 1, where the loop joins up."
  put(tab, "la", 1)
  expect said(tab)[1] == "There's no room for “la” on beat 1, because of “mi” on beat 1."
  put(tab, "la", 5)
  expect tab.count(css(".at-fault")) == 0
  put(tab, "mi", 2)
  expect said(tab)[1] == "You can't have “mi” on beat 2 next to “mi” on beat 1."
  expect lanterns(tab) == ["mi", "la"]
}

test "README.md's example runs as it's shown" {
  set_time_limit(120s)
  tab = open_three_notes()
  expect tab.texts(css(".left")) == ["27 petals left", "27 petals left"]
  put(tab, "re", 13)
  expect said(tab) == [
    "Those two clash",
    "One voice would sing “re” on beat 13 while another sings “mi” on beat 1.",
  ]
  play(tab, long_game.notes[3..])
  expect said(tab)[0] == "Moon wins" and tab.is_visible("Stop")
  tab.click("Share")
  expect (tab.copied() else "").ends_with(long_game.link())
  tab.visit(long_game.link())
  tab.click("Hear it")
  expect tune(tab) == long_game.tune and tab.is_visible("Stop")
}
