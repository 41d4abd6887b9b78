// Page tests of the short sounds: a chosen note, a placed one, a refusal and a square of the chart.
import test_tabs { css, wait }
import ./helpers/hearing { SilentSpeaker, heard }
import ./helpers/opening { open_for_two }
import ./helpers/pressing { begin, put }
import ./helpers/reading { boat_is_at }
import ./speaker { Speaker }

with test_tabs, Speaker = SilentSpeaker {}

test "the page is silent until a note is chosen, and sings each note that's placed" {
  tab = open_for_two()
  expect Speaker.play.calls.is_empty()
  tab.click("Choose mi")
  expect heard() == "1:mi 0-1"
  tab.click(css("#beat-1"))
  put(tab, "la", 9)
  expect heard() == "1:la 0-3, 3:mi 1-3"
}

test "each refusal plays its pair, as the round would have had it" {
  tab = open_for_two()
  put(tab, "mi", 1)
  put(tab, "fa", 13)
  expect heard() == "2:fa 0-1, 1:mi 1-2, 2:fa 2-5, 1:mi 2-5"
  put(tab, "la", 16)
  expect heard() == "1:la 0-1, 1:mi 1-2"
  put(tab, "la", 2)
  expect heard() == "1:mi 0-1, 1:la 1-2"
  put(tab, "re", 1)
  expect heard() == "1:re 0-1, 1:mi 1-2"
}

test "on other water, a clash is sung by the voices that meet there" {
  tab = open_for_two()
  begin(tab, ["Breezy"])
  put(tab, "mi", 1)
  put(tab, "fa", 11)
  expect heard() == "3:fa 0-1, 2:mi 1-2, 3:fa 2-5, 2:mi 2-5"
}

test "a refusal is played each time that it's earned" {
  tab = open_for_two()
  put(tab, "mi", 1)
  put(tab, "fa", 13)
  plays = Speaker.play.calls.size
  tab.click(css("#beat-13"))
  expect Speaker.play.calls.size == plays + 1
}

test "any square of the chart can be heard" {
  tab = open_for_two()
  tab.click("mi with fa: not allowed")
  expect heard() == "1:mi 0-1, 2:fa 1-2, 1:mi 2-5, 2:fa 2-5"
  tab.click("la then fa: allowed")
  expect heard() == "1:la 0-1, 1:fa 1-2"
}

test "the sound can be turned off and on" {
  tab = open_for_two()
  tab.click("Mute")
  tab.click("Unmute")
  expect Speaker.set_muted.calls.map(call => call.args.is_muted) == [true, false]
  tab.press("m")
  expect Speaker.set_muted.calls.last()?.args.is_muted == true and tab.is_visible("Unmute")
}

test "a boat sails the leap that was refused" {
  tab = open_for_two()
  put(tab, "do", 4)
  put(tab, "la", 5)
  expect boat_is_at(tab, "first", "74px 40.1px")
  wait(600ms)
  expect boat_is_at(tab, "first", "76px 50px")
}
