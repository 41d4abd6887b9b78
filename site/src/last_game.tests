// Page tests of the game that's kept when another takes its place.
import test_tabs { open_tab }
import ./speaker { Speaker }
import ./steps {
  SilentSpeaker, begin, lanterns, long_game, long_game_link, long_game_tune, open_for_two, play,
  put, said, tune, water,
}

with test_tabs, Speaker = SilentSpeaker {}

test "a finished round comes back silently after Play again and a reload" {
  tab = open_tab("/")
  expect not tab.is_visible("Last game")
  begin(tab, ["A friend"])
  play(tab, long_game)
  tab.click("Play again")
  tab.reload()
  expect lanterns(tab).is_empty()
  plays = Speaker.play.calls.size
  tab.click("Last game")
  expect tune(tab) == long_game_tune and said(tab)[0] == "Moon wins"
  expect Speaker.play.calls.size == plays and not tab.is_visible("Last game")
  tab.click("Undo")
  expect tune(tab) == "mi fa la - sol - mi re mi fa - la - do mi -"
}

test "a new game that's begun from a shared round keeps your own game, and not that round" {
  tab = open_for_two()
  play(tab, long_game[..3])
  tab.visit(long_game_link)
  expect not tab.is_visible("Last game")
  begin(tab, ["Choppy"])
  put(tab, "do", 1)
  tab.click("Last game")
  expect tune(tab) == "mi - - - sol - - re - - - - - - - -" and water(tab) == "Calm"
  expect said(tab)[0] == "Moon's turn"
  tab.click("Last game")
  expect tune(tab) == "do - - - - - - - - - - - - - - -" and water(tab) == "Choppy"
}
