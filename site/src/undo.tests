// Page tests of taking a move back.
import test_tabs { css, open_tab, wait }
import ./helpers/games { long_game, short_game }
import ./helpers/hearing { SilentSpeaker }
import ./helpers/opening { open_for_two, open_saved, skip_to }
import ./helpers/pressing { begin, play, put }
import ./helpers/reading { lanterns, said }
import ./helpers/saves { Save }
import ./speaker { Speaker }

with test_tabs, Speaker = SilentSpeaker {}

test "Undo takes back your move, whether or not the rival has answered" {
  tab = open_tab("/")
  put(tab, "mi", 1)
  wait(each(1s, 3s))
  tab.click("Undo")
  wait(3s)
  expect lanterns(tab).is_empty() and tab.is_disabled("Undo")
}

test "the rival's opening move isn't yours to take back" {
  tab = open_tab("/")
  begin(tab, ["Moon"])
  wait(2s)
  tab.press("u")
  expect tab.is_disabled("Undo") and lanterns(tab).size == 1
}

test "Undo reopens a finished game, and a hint finds the winning note again" {
  tab = open_for_two()
  play(tab, short_game.notes)
  tab.click("Undo")
  expect said(tab)[0] == "Moon's turn" and tab.is_visible("Listen")
  tab.click("Choose re")
  tab.click("Hint")
  wait(1s)
  expect said(tab) == ["Loon whispers", "Try “la” on beat 15."]
  tab.click(css(".hinted"))
  expect said(tab)[0] == "Moon wins"
}

test "you win by placing the last note, and Undo takes back only that" {
  tab = open_tab("/")
  begin(tab, ["Moon"])
  skip_to(tab, "calm-a1c6e1g6i1k6m1")
  put(tab, "la", 15)
  wait(30s)
  expect said(tab) == ["You win!", "Duckling has no note left that fits, so the round is finished."]
  tab.click("Undo")
  expect said(tab)[0] == "Your turn" and lanterns(tab).size == 7
}

test "Undo takes back the rival's winning note with your own, and the rival doesn't play on" {
  tab = open_saved(Save { rival: "heron", game: long_game.text })
  expect said(tab)[0] == "Heron wins"
  tab.click("Undo")
  expect lanterns(tab).size == 10 and said(tab) == ["Your turn", "Heron put “fa” on beat 2."]
  wait(4s)
  expect lanterns(tab).size == 10
}
