// Page tests of the shortcuts, and of going round the ring by key.
import test_tabs { css, wait }
import ./commands { commands }
import ./helpers/games { short_game }
import ./helpers/hearing { SilentSpeaker }
import ./helpers/opening { open_for_two }
import ./helpers/pressing { play }
import ./helpers/reading { lanterns, pad }
import ./speaker { Speaker }

with test_tabs, Speaker = SilentSpeaker {}

test "a game can be played by keyboard, across the end of the loop" {
  tab = open_for_two()
  tab.press("l")
  expect tab.is_visible("Listen")
  tab.focus(css("#beat-1"))
  for key in ["3", "enter", "2", "left", "enter"] { tab.press(key) }
  expect pad(tab, 1) == "Beat 1: Sun's sol" and pad(tab, 16) == "Beat 16: Moon's fa"
  tab.press("u")
  tab.press("l")
  expect lanterns(tab) == ["sol"] and tab.is_visible("Stop")
}

test "Left steps round the ring, but not with Alt" {
  tab = open_for_two()
  tab.press_in(css("#beat-5"), "alt+left")
  expect tab.is_focused(css("#beat-5"))
  tab.press("left")
  expect tab.is_focused(css("#beat-4"))
}

test "holding U takes back one move, and not the whole game" {
  tab = open_for_two()
  play(tab, short_game.notes)
  tab.key_down("u")
  for _ in 0..10 { tab.key_repeat("u") }
  expect lanterns(tab).size == 7
}

// Every shortcut starts, stops or mutes the sound.
fn speaker_calls() -> Int {
  Speaker.play.calls.size + Speaker.stop.calls.size + Speaker.set_muted.calls.size
}

test "each shortcut acts once for each press, however long it's held" {
  key = commands[each(0..commands.size)].keys
  tab = open_for_two()
  for beat in [1, 3, 6] { tab.click(css("#beat-{beat}")) }
  for repeats in [3, 0] {
    before = speaker_calls()
    tab.key_down(key)
    wait(500ms)
    for _ in 0..repeats { tab.key_repeat(key) }
    tab.key_up(key)
    wait(500ms)
    expect speaker_calls() == before + 1
  }
}
