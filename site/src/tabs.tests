// Page tests of several tabs that share one game.
import test_tabs { open_tab, wait }
import ./speaker { Speaker }
import ./steps {
  SilentSpeaker, lanterns, long_game, long_game_link, long_game_tune, look_at, open_for_two, play,
  put, put_anywhere, said, tune,
}

with test_tabs, Speaker = SilentSpeaker {}

test "a forgotten tab follows the game, and its move adds to it" {
  (a, c) = (open_for_two(), open_tab(long_game_link))
  put(a, "mi", 1)
  b = open_tab("/")
  plays = Speaker.play.calls.size
  play(b, long_game[1..5])
  expect lanterns(a).size == 5

  // B sang each note as it was chosen and as it was placed, which leaves none for A.
  expect Speaker.play.calls.size == plays + 8
  put(a, "la", 12)
  expect tune(b) == "mi - - - sol - - re - fa - la - - mi -"
  for tab in [a, b] {
    tab.reload()
    expect tune(tab) == "mi - - - sol - - re - fa - la - - mi -"
  }

  expect tune(c) == long_game_tune and said(c)[0] == "A round for you"
}

test "a rival answers once for both tabs, even if the one that moved is closed" {
  (a, b) = (open_tab("/"), open_tab("/"))
  put(a, "mi", 1)
  wait(2s)
  answered = look_at(a)
  expect lanterns(a).size == 2 and said(a)[0] == "Your turn" and look_at(b) == answered
  wait(10s)
  expect look_at(a) == answered and look_at(b) == answered
  put_anywhere(a)
  a.close()
  wait(3s)
  expect lanterns(b).size == 4 and said(b)[0] == "Your turn"
}
