// Page tests of taking a move back.
import test_tabs { css, open_tab, wait }
import ./helpers/games { short_game }
import ./helpers/hearing { SilentSpeaker }
import ./helpers/opening { open_for_two, skip_to }
import ./helpers/pressing { begin, play, put }
import ./helpers/reading { lanterns, said }
import ./speaker { Speaker }

with test_tabs, Speaker = SilentSpeaker {}

test "Undo takes back your move, whether or not the rival has answered" {
  tab = open_tab("/")
  put(tab, "mi", 1)
  wait(each(1s, 3s))
  tab.click("Undo")
  wait(3s)
  expect lanterns(tab).is_empty() and tab.is_disabled("Undo")
}

test "the rival's opening move isn't yours to take back" {
  tab = open_tab("/")
  begin(tab, ["Moon"])
  wait(2s)
  tab.press("u")
  expect tab.is_disabled("Undo") and lanterns(tab).size == 1
}

test "Undo reopens a finished game, and a hint finds the winning note again" {
  tab = open_for_two()
  play(tab, short_game.notes)
  tab.click("Undo")
  expect said(tab)[0] == "Moon's turn" and tab.is_visible("Listen")
  tab.click("Choose re")
  tab.click("Hint")
  wait(1s)
  expect said(tab) == ["Loon whispers", "Try “la” on beat 15."]
  tab.click(css(".hinted"))
  expect said(tab)[0] == "Moon wins"
}

test "a refusal or a hint doesn't outlast an Undo or a new game" {
  tab = open_for_two()
  put(tab, "mi", 1)
  if each(true, false) { put(tab, "fa", 13) } else { tab.click("Hint") }
  wait(1s)
  expect tab.count(css(".at-fault, .hinted")) > 0
  if each(true, false) { tab.click("Undo") } else { begin(tab, []) }
  expect tab.count(css(".at-fault, .hinted")) == 0 and said(tab)[0] == "Sun's turn"
}

test "you win by placing the last note, and Undo takes back only that" {
  tab = open_tab("/")
  begin(tab, ["Moon"])
  skip_to(tab, "calm-a1c6e1g6i1k6m1")
  put(tab, "la", 15)
  wait(30s)
  expect said(tab) == ["You win!", "Duckling has no note left that fits, so the round is finished."]
  tab.click("Undo")
  expect said(tab)[0] == "Your turn" and lanterns(tab).size == 7
}
