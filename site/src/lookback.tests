// Page tests of stepping through a finished game.
import test_tabs { css, open_tab, wait }
import ./helpers/games { long_game }
import ./helpers/hearing { SilentSpeaker, heard }
import ./helpers/opening { open_finished, open_for_two }
import ./helpers/pressing { begin, jump_to, look_back, play, put }
import ./helpers/reading { is_looking_back, lanterns, look_at, said, tune }
import ./helpers/saves { saved_text }
import ./speaker { Speaker }

with test_tabs, Speaker = SilentSpeaker {}

test "there's no Look back until the last note, and Later sings each note as placing it did" {
  set_time_limit(120s)
  tab = open_for_two()
  var sung = List<(Text, Text, F64)>()
  for (note, beat) in long_game.notes {
    expect not tab.is_visible("Look back")
    put(tab, note, beat)
    sung.push((tune(tab), heard(), echo()))
  }

  look_back(tab)
  jump_to(tab, 0)
  for placing in sung {
    tab.click("Later")
    expect (tune(tab), heard(), echo()) == placing
  }
}

fn echo() -> F64 {
  Speaker.play.calls.last()?.args.echo else panic("nothing was played")
}

test "the petals, their counts and Listen follow the step" {
  tab = open_for_two()
  play(tab, long_game.notes[..6])
  tab.click("Listen")
  (petals, song) = (tab.texts(css(".petal:not(.fallen), .hand small")), heard())
  play(tab, long_game.notes[6..])
  look_back(tab)
  expect tab.texts(css(".note-list button")).size == 12
  jump_to(tab, 6)
  expect tune(tab) == "mi - - - sol - - re - fa - la - - mi -"
  expect tab.texts(css(".left")) == ["10 petals left", "11 petals left"]
  expect tab.texts(css(".petal:not(.fallen), .hand small")) == petals
  expect tab.count(css(".part.first .note")) == 6 and tab.count(css(".hand.sun.up")) == 1
  tab.click("Listen")
  expect heard() == song
}

test "Earlier and Later stop at the ends" {
  tab = open_tab(long_game.link())
  look_back(tab)
  jump_to(tab, 1)
  for _ in 0..2 { tab.press_in("Earlier", "enter") }
  expect lanterns(tab).is_empty() and tab.is_disabled("Listen")
  expect tab.is_visible("On the empty ring, it's Sun's move.")
  jump_to(tab, 11)
  expect tab.is_visible("After 11 notes, it's Moon's move.")
  for _ in 0..2 { tab.press_in("Later", "enter") }
  expect tune(tab) == long_game.tune and Speaker.play.calls.size == 1
  expect tab.is_visible("After all 12 notes, Sun has no move.") and tab.is_focused("Later")
}

test "opening, Earlier, a jump and leaving all fall silent" {
  tab = open_finished()
  press = each("Look back", "Earlier", "jump", "Done", "escape")
  if press != "Look back" { look_back(tab) }
  tab.click("Listen")
  stops = Speaker.stop.calls.size
  match press {
    "jump" => jump_to(tab, 3)
    "escape" => tab.press(press)
    else => tab.click(press)
  }

  expect Speaker.stop.calls.size == stops + 1 and not tab.is_visible("Stop")
  wait(1s)
  expect Speaker.play.calls.size == 1
}

test "lilies, Hint and Undo do nothing, and nothing is saved" {
  tab = open_finished()
  (finished, first_save) = (look_at(tab), saved_text(tab))
  look_back(tab)
  jump_to(tab, 6)
  tab.press_in(css("#beat-2"), "enter")
  for key in ["1", "h", "u"] { tab.press(key) }
  wait(5s)
  expect lanterns(tab).size == 6 and tab.count(css(".hinted, .at-fault, .fits, .preview")) == 0
  expect Speaker.play.calls.is_empty() and not tab.is_visible("Undo")
  if each(true, false) { tab.click("Done") } else { tab.press("escape") }
  expect look_at(tab) == finished and said(tab)[0] == "Moon wins" and tab.is_focused("Look back")
  expect saved_text(tab) == first_save and tab.stored_keys(:local) == ["game"]
}

test "a reload, New game or Last game ends it, but a dialog that's dismissed doesn't" {
  set_time_limit(120s)
  tab = open_for_two()
  put(tab, "do", 1)
  begin(tab, [])
  play(tab, long_game.notes)
  look_back(tab)
  tab.click("New game")
  tab.press("escape")
  expect is_looking_back(tab) and tab.count(css("dialog")) == 0
  (press, notes) = each(("reload", 12), ("New game", 0), ("Last game", 1))
  match press {
    "reload" => tab.reload()
    "New game" => begin(tab, [])
    else => tab.click(press)
  }

  wait(1s)
  expect not is_looking_back(tab) and lanterns(tab).size == notes
}

test "leaving a look at a shared round goes back to that round" {
  tab = open_tab(long_game.link())
  look_back(tab)
  jump_to(tab, 2)
  tab.click("Done")
  expect said(tab)[0] == "A round for you" and tune(tab) == long_game.tune
  expect tab.address() == long_game.link() and tab.stored_keys(:local).is_empty()
}

test "it all works by keyboard" {
  tab = open_finished()
  tab.press_in("Look back", "enter")
  wait(1s)
  for key in ["tab", "tab", "enter", "enter"] { tab.press(key) }
  expect tab.is_focused("Earlier") and lanterns(tab).size == 4
  for key in ["tab", "space", "l"] { tab.press(key) }
  expect tab.is_focused("Later") and lanterns(tab).size == 5 and tab.is_visible("Stop")
  for key in ["tab", "tab", "tab", "enter", "alt+escape"] { tab.press(key) }
  expect tab.is_focused("re 8") and lanterns(tab) == ["mi"]
  for key in ["shift+tab", "shift+tab", "enter"] { tab.press(key) }
  expect said(tab)[0] == "Moon's turn" and lanterns(tab) == ["mi"]
  tab.press("l")
  expect tab.is_visible("Stop")
}
