// Page tests of asking Loon for a move.
import test_tabs { css, open_tab, wait }
import ./helpers/games { crossroads }
import ./helpers/hearing { SilentSpeaker }
import ./helpers/opening { open_for_two, skip_to }
import ./helpers/pressing { begin, put }
import ./helpers/reading { said }
import ./speaker { Speaker }

with test_tabs, Speaker = SilentSpeaker {}

test "a hint is Loon's move, whoever the rival is" {
  tab = open_tab("/")
  begin(tab, ["Moon", each("Duckling", "Heron", "A friend"), "Choppy"])
  skip_to(tab, crossroads)
  tab.press("h")
  wait(1s)
  expect said(tab) == ["Loon whispers", "Try “la” on beat 6."]
}

test "a hint that comes after the move is dropped" {
  tab = open_for_two()
  tab.click("Hint")
  put(tab, "do", 1)
  wait(1s)
  expect said(tab)[0] == "Moon's turn" and tab.count(css(".hinted")) == 0
}
