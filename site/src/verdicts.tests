// Page tests of what Look back says about a game.
import test_tabs { BrowserTab, css, open_tab, wait }
import ./helpers/games { long_game }
import ./helpers/hearing { SilentSpeaker, heard }
import ./helpers/opening { open_finished, skip_to }
import ./helpers/pressing { begin, jump_to, look_back }
import ./helpers/reading { is_looking_back, lanterns, marked, pad, said, tune, verdict }
import ./speaker { Speaker }

with test_tabs, Speaker = SilentSpeaker {}

fn findings(tab: BrowserTab) -> List<Text> { tab.texts(css(".findings p")) }

fn slips(tab: BrowserTab) -> List<Text> { tab.texts(css(".note-list button:has(small)")) }

test "Look back opens just before the turning point, and marks the notes that would have won" {
  tab = open_finished()
  look_back(tab)
  expect tune(tab) == "mi - - - sol - - re - fa - la - - mi -"
  expect tab.texts(css(".left")) == ["10 petals left", "11 petals left"]
  expect verdict(tab) == ["Sun can force a win", "After 6 notes, it's Sun's move."]
  expect findings(tab) == [
    "The turning point was Sun's “do” on beat 14.",
    "Marked ★ to keep the win: “do” on beats 2 and 3.",
  ]
  expect marked(tab) == "do 2, do 3" and pad(tab, 2) == "Beat 2: open to do (marked), re, fa"
  expect tab.count(css(".pad .star")) == 2 and tab.count(css("#beat-2 .star, #beat-3 .star")) == 2
  expect slips(tab) == ["sol 5 slip", "fa 10 slip", "mi 15 slip", "la 12 slip", "do 14 last slip"]
  expect tab.texts(css("[aria-current=step]")) == ["do 14 last slip"]
}

test "the verdict and the marks follow each step" {
  tab = open_finished()
  look_back(tab)
  tab.click("Later")
  expect heard().starts_with("1:do 0-3") and marked(tab) == "fa 2, la 3"
  expect verdict(tab) == ["Moon can force a win", "After 7 notes, it's Moon's move."]
  expect findings(tab)[1] == "Marked ★ to keep the win: “fa” on beat 2; “la” on beat 3."
  tab.click("Later")
  expect verdict(tab) == ["Moon can force a win", "After 8 notes, it's Sun's move."]
  expect marked(tab) == "" and findings(tab)[1] == "Nothing is marked, since no note wins for Sun."
  tab.click("la 12 slip")
  expect lanterns(tab).size == 5 and marked(tab) == "la 4" and Speaker.play.calls.size == 2
  tab.click("mi 1")
  expect verdict(tab)[0] == "Sun can force a win" and tab.texts(css(".marked")) == ["mi"; 16]
  tab.click("re 16")
  tab.click("Later")
  expect verdict(tab)[0] == "Moon can force a win" and marked(tab) == ""
  tab.click("Earlier")
  tab.click("Done")
  expect said(tab)[0] == "Moon wins" and tab.count(css(".marked, .pad .star")) == 0
}

test "a game with no slip opens on the empty ring, and says so" {
  tab = open_tab("/?round=breezy-a3m4j3f4d1h6o1l6i5")
  look_back(tab)
  expect lanterns(tab).is_empty() and slips(tab).is_empty()
  expect findings(tab) == [
    "Sun never gave Moon a chance.",
    "Marked ★ to keep the win: “mi” on every beat; “sol” on every beat.",
  ]
  expect tab.texts(css(".marked")).join(" ") == ["mi sol"; 16].join(" ")
  jump_to(tab, 4)
  expect marked(tab) == "do 4"
}

test "a game that was lost by its first note opens on the empty ring, and names that note" {
  tab = open_tab("/?round=calm-d5m4f3g4n5h2p5i4b1k2j3e4")
  look_back(tab)
  expect lanterns(tab).is_empty() and slips(tab) == ["sol 4 last slip"]
  expect findings(tab)[0] == "The turning point was Sun's “sol” on beat 4."
  tab.click("Later")
  expect marked(tab) == "fa 1, fa 7, fa 9, fa 11, fa 13, fa 15"
  expect findings(tab)[1] == "Marked ★ to keep the win: “fa” on beats 1, 7, 9, 11, 13 and 15."
}

test "a game that fills all sixteen beats can be stepped through to its end" {
  tab = open_tab("/?round=calm-g3l4a3h2e5d6k3j2i3p4m3f4o3b4c5n2")
  expect lanterns(tab).size == 16
  look_back(tab)
  expect lanterns(tab).size == 10 and slips(tab).size == 7
  expect findings(tab)[0] == "The turning point was Sun's “mi” on beat 13."
  for _ in 0..6 { tab.click("Later") }
  expect verdict(tab) == ["Moon can force a win", "After all 16 notes, Sun has no move."]
}

test "against a rival, it says which side was yours" {
  tab = open_tab("/")
  begin(tab, ["Moon", "Choppy"])
  skip_to(tab, "choppy-m3i4k3o4e3c6a1l4g1d4p3")
  look_back(tab)
  expect findings(tab)[0] == "The turning point was Moon's “fa” on beat 12. You were Moon."
}

test "while it's working, it says so and shows no guess" {
  tab = open_finished()
  look_back(tab)
  tab.click("Done")
  tab.click("Look back")
  expect verdict(tab)[0] == "Working it out…" and lanterns(tab).size == 12
  expect findings(tab).is_empty() and slips(tab).is_empty() and marked(tab) == ""
}

test "a step that's chosen while it's working is kept" {
  tab = open_tab(long_game.link())
  tab.click("Look back")
  jump_to(tab, 5)
  expect verdict(tab) == ["Working it out…", "After 5 notes, it's Moon's move."]
  wait(1s)
  expect lanterns(tab).size == 5 and marked(tab) == "la 4"
}

test "leaving while it's working drops the work" {
  tab = open_finished()
  tab.click("Look back")
  tab.click("Done")
  tab.click("Listen")
  wait(1s)
  expect not is_looking_back(tab) and tune(tab) == long_game.tune and tab.is_visible("Stop")
}
