// Page tests of how long a refusal or a hint lasts.
import test_tabs { css, wait }
import ./helpers/hearing { SilentSpeaker }
import ./helpers/opening { open_for_two, open_three_notes }
import ./helpers/pressing { begin, choose_water, put }
import ./helpers/reading { said }
import ./speaker { Speaker }

with test_tabs, Speaker = SilentSpeaker {}

test "a refused water, a hint and a refused note each replace the remark before" {
  tab = open_three_notes()
  put(tab, "fa", 10)
  choose_water(tab, "Choppy")
  refusal = said(tab)
  expect refusal[0] == "Those two clash on Choppy" and tab.count(css(".pad.at-fault")) == 2
  tab.click("do with do: allowed")
  expect said(tab) == refusal and tab.count(css(".pad.at-fault")) == 2
  tab.click("Hint")
  wait(1s)
  expect said(tab) == ["Loon whispers", "Try “mi” on beat 11."]
  expect tab.count(css("#beat-11.hinted")) == 1 and tab.count(css(".at-fault")) == 0
  tab.click(css("#beat-14"))
  expect said(tab) == [
    "Those two clash",
    "One voice would sing “mi” on beat 14 while another sings “fa” on beat 10.",
  ]
  expect tab.count(css(".hinted")) == 0
  tab.click("Listen")
  expect said(tab)[0] == "Sun's turn" and tab.count(css(".at-fault, .hinted, .snag")) == 0
}

test "a refusal or a hint doesn't outlast an Undo or a new game" {
  tab = open_for_two()
  put(tab, "mi", 1)
  if each(true, false) { put(tab, "fa", 13) } else { tab.click("Hint") }
  wait(1s)
  expect tab.count(css(".at-fault, .hinted")) > 0
  if each(true, false) { tab.click("Undo") } else { begin(tab, []) }
  expect tab.count(css(".at-fault, .hinted")) == 0 and said(tab)[0] == "Sun's turn"
}
