// Page tests of undo, hints, the keyboard and the help.
import test_tabs { css, open_tab, wait }
import ./commands { commands }
import ./helpers/games { short_game }
import ./helpers/hearing { SilentSpeaker, heard }
import ./helpers/opening { open_for_two }
import ./helpers/pressing { begin, play, put }
import ./helpers/reading { lanterns, pad, said }
import ./speaker { Speaker }

with test_tabs, Speaker = SilentSpeaker {}

test "Undo takes back your move, whether or not the rival has answered" {
  tab = open_tab("/")
  put(tab, "mi", 1)
  wait(each(1s, 3s))
  tab.click("Undo")
  wait(3s)
  expect lanterns(tab).is_empty() and tab.is_disabled("Undo")
}

test "the rival's opening move isn't yours to take back" {
  tab = open_tab("/")
  begin(tab, ["Moon"])
  wait(2s)
  tab.press("u")
  expect tab.is_disabled("Undo") and lanterns(tab).size == 1
}

test "Undo reopens a finished game, and a hint finds the winning note again" {
  tab = open_for_two()
  play(tab, short_game.notes)
  tab.click("Undo")
  expect said(tab)[0] == "Moon's turn" and tab.is_visible("Listen")
  tab.click("Choose re")
  tab.click("Hint")
  wait(1s)
  expect said(tab) == ["Loon whispers", "Try “la” on beat 15."]
  tab.click(css(".hinted"))
  expect said(tab)[0] == "Moon wins"
}

test "a refusal or a hint doesn't outlast an Undo or a new game" {
  tab = open_for_two()
  put(tab, "mi", 1)
  if each(true, false) { put(tab, "fa", 13) } else { tab.click("Hint") }
  wait(1s)
  expect tab.count(css(".at-fault, .hinted")) > 0
  if each(true, false) { tab.click("Undo") } else { begin(tab, []) }
  expect tab.count(css(".at-fault, .hinted")) == 0 and said(tab)[0] == "Sun's turn"
}

test "a hint that comes after the move is dropped" {
  tab = open_for_two()
  tab.click("Hint")
  put(tab, "do", 1)
  wait(1s)
  expect said(tab)[0] == "Moon's turn" and tab.count(css(".hinted")) == 0
}

test "a game can be played by keyboard, across the end of the loop" {
  tab = open_for_two()
  tab.press("l")
  expect tab.is_visible("Listen")
  tab.focus(css("#beat-1"))
  for key in ["3", "enter", "2", "left", "enter"] { tab.press(key) }
  expect pad(tab, 1) == "Beat 1: Sun's sol" and pad(tab, 16) == "Beat 16: Moon's fa"
  tab.press("u")
  tab.press("l")
  expect lanterns(tab) == ["sol"] and tab.is_visible("Stop")
}

test "Left steps round the ring, but not with Alt" {
  tab = open_for_two()
  tab.press_in(css("#beat-5"), "alt+left")
  expect tab.is_focused(css("#beat-5"))
  tab.press("left")
  expect tab.is_focused(css("#beat-4"))
}

test "holding U takes back one move, and not the whole game" {
  tab = open_for_two()
  play(tab, short_game.notes)
  tab.key_down("u")
  for _ in 0..10 { tab.key_repeat("u") }
  expect lanterns(tab).size == 7
}

// Every shortcut starts, stops or mutes the sound.
fn speaker_calls() -> Int {
  Speaker.play.calls.size + Speaker.stop.calls.size + Speaker.set_muted.calls.size
}

test "each shortcut acts once for each press, however long it's held" {
  key = commands[each(0..commands.size)].keys
  tab = open_for_two()
  for beat in [1, 3, 6] { tab.click(css("#beat-{beat}")) }
  for repeats in [3, 0] {
    before = speaker_calls()
    tab.key_down(key)
    wait(500ms)
    for _ in 0..repeats { tab.key_repeat(key) }
    tab.key_up(key)
    wait(500ms)
    expect speaker_calls() == before + 1
  }
}

test "the help opens and closes" {
  tab = open_tab("/")
  tab.click("How to play")
  expect tab.count(css("dialog li")) == 3
  tab.click("To the lake")
  expect tab.count(css("dialog")) == 0
}

test "the help explains looking back, and its key" {
  tab = open_tab("/")
  tab.click("How to play")
  for words in ["Look back", "Earlier and Later", "slip", "turning point", "Try from here"] {
    expect tab.has_text(css("dialog"), words)
  }

  tab.click("Playing by keyboard")
  expect tab.is_visible("Stop looking back")
}

test "a note that fits nowhere is swapped for one that does" {
  tab = open_for_two()
  play(tab, short_game.notes[..7])
  put(tab, "re", 15)
  expect tab.is_disabled("Choose do") and tab.attribute("Choose mi", "aria-pressed") == "true"

  // Nor can its key choose it.
  for key in ["2", "1"] { tab.press(key) }
  expect heard() == "1:mi 0-1"
}
