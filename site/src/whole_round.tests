// Page tests of the whole round being sung, and of the picture that follows it.
import test_tabs { css, wait }
import ./helpers/games { short_game }
import ./helpers/hearing { SilentSpeaker, heard }
import ./helpers/opening { open_for_two }
import ./helpers/pressing { play, put }
import ./helpers/reading { boat_is_at, lanterns, pad, said }
import ./speaker { Speaker }

with test_tabs, Speaker = SilentSpeaker {}

test "the last to place a note wins, and the round is sung back with more echo" {
  set_time_limit(120s)
  tab = open_for_two()
  play(tab, short_game.notes)
  expect said(tab)[0] == "Moon wins" and pad(tab, 16) == "Beat 16: a rest"
  finale = Speaker.play.calls.last() else panic("nothing was played")
  expect finale.args.tones.size == 8 * 3 * 3 and finale.args.echo == 0.75

  // At the eleventh tick, all three voices are on a lantern.
  wait(4500ms)
  expect tab.texts(css(".sung .lantern")) == ["la", "la", "la"] and tab.count(css(".lit")) == 3

  // The ring takes no more notes, and a press on it doesn't cut the singing short.
  tab.press_in(css("#beat-2"), "enter")
  wait(16s)
  expect lanterns(tab).size == 8 and tab.is_visible("Stop") and tab.count(css(".firefly")) > 0
  wait(4s)
  expect tab.is_visible("Listen") and tab.count(css(".firefly")) == 0
}

test "the boats set out in turn, and a lantern swells as it's sung" {
  tab = open_for_two()
  expect tab.is_disabled("Listen")
  put(tab, "sol", 5)
  tab.click("Listen")
  expect heard() == "1:sol 4-5, 1:sol 20-21, 2:sol 8-9, 2:sol 24-25, 3:sol 12-13, 3:sol 28-29"
  expect tab.texts(css(".moored")) == ["2", "3"] and tab.count(css(".sung")) == 0
  wait(1900ms)
  expect boat_is_at(tab, "first", "76px 50px") and boat_is_at(tab, "second", "50px 24px")
  expect tab.texts(css(".moored")) == ["3"] and tab.texts(css(".sung .lantern")) == ["sol"]
  expect tab.attribute(css(".playhead"), "x") == "64"
}

test "Stop silences the round, and a move cuts it short" {
  tab = open_for_two()
  put(tab, "sol", 5)
  tab.click("Listen")
  stops = Speaker.stop.calls.size
  tab.click("Stop")
  wait(2s)
  expect Speaker.stop.calls.size == stops + 1 and tab.count(css(".moored")) == 3
  tab.click("Listen")
  put(tab, "la", 6)
  expect tab.is_visible("Listen") and heard() == "1:la 0-3"
}

test "each voice's part is the tune, moved along by its entry" {
  tab = open_for_two()
  put(tab, "mi", 11)
  expect ["first", "second", "third"].map(
    voice => tab.attribute(css(".part.{voice} .note"), "x") else ""
  ) == ["162", "226", "34"]
  expect tab.attribute(css(".part.first .note"), "y") == "14"
}
