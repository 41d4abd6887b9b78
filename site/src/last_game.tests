// Page tests of the game that's kept when another takes its place.
import test_tabs { BrowserTab, css, open_tab, wait }
import ./chart { Side }
import ./rival { Rival }
import ./round { Spacing }
import ./speaker { Speaker }
import ./steps {
  Sight, SilentSpeaker, begin, finish, look_at, players, put_anywhere, lanterns, long_game,
  long_game_link, long_game_tune, open_for_two, play, put, said, tune, water,
}

with test_tabs, Speaker = SilentSpeaker {}

test "a finished round comes back silently after Play again and a reload" {
  tab = open_tab("/")
  expect not tab.is_visible("Last game")
  begin(tab, ["A friend"])
  play(tab, long_game)
  tab.click("Play again")
  tab.reload()
  expect lanterns(tab).is_empty()
  plays = Speaker.play.calls.size
  tab.click("Last game")
  expect tune(tab) == long_game_tune and said(tab)[0] == "Moon wins"
  expect Speaker.play.calls.size == plays and not tab.is_visible("Last game")
  tab.click("Undo")
  expect tune(tab) == "mi fa la - sol - mi re mi fa - la - do mi -"
}

test "a new game that's begun from a shared round keeps your own game, and not that round" {
  tab = open_for_two()
  play(tab, long_game[..3])
  tab.visit(long_game_link)
  expect not tab.is_visible("Last game")
  begin(tab, ["Choppy"])
  put(tab, "do", 1)
  tab.click("Last game")
  expect tune(tab) == "mi - - - sol - - re - - - - - - - -" and water(tab) == "Calm"
  expect said(tab)[0] == "Moon's turn"
  tab.click("Last game")
  expect tune(tab) == "do - - - - - - - - - - - - - - -" and water(tab) == "Choppy"
}

type Step =
  | place
  | wait_for_rival
  | undo
  | play_again
  | new_game(rival: Rival?, side: Side, water: Spacing, is_from_link: Bool)
  | last_game
  | see_link
  | reload

// The game on the page, unless no person has placed a note in it.
fn worth_keeping(tab: BrowserTab) -> Sight? {
  notes = match players(tab).find("You") {
    some(0) => ".lantern .sun"
    some(_) => ".lantern .moon"
    none => ".lantern"
  }

  if tab.count(css(notes)) > 0 { look_at(tab) } else { none }
}

test "Last game is always the latest replaced game that a person played in" (steps: [Step; 8]) {
  set_time_limit(120s)
  tab = open_tab("/")
  put_anywhere(tab)
  var kept: Sight? = none
  for step in steps {
    if step == :play_again { finish(tab) }
    (before, replaced) = (look_at(tab), worth_keeping(tab))
    match step {
      :place => put_anywhere(tab)
      :wait_for_rival => wait(2s)
      :undo => tab.press("u")
      :play_again => {
        tab.click("Play again")
        kept = replaced
      }
      :new_game(rival, side, spacing, is_from_link) => {
        if is_from_link { tab.visit(long_game_link) }
        begin(tab, ["Duckling", side.label, rival?.label else "A friend", spacing.label])
        if replaced is not none { kept = replaced }
      }
      :last_game => if kept is not none {
        tab.click("Last game")
        expect look_at(tab) == kept
        kept = replaced
      }
      :see_link => {
        tab.visit(long_game_link)
        expect not tab.is_visible("Last game")
        tab.click("Play your own")
      }
      :reload => tab.reload()
    }

    if step is :see_link | :reload { expect look_at(tab) == before }
    expect tab.is_visible("Last game") == (kept is not none)
  }

  if kept is none { return }
  tab.click("Last game")
  expect look_at(tab) == kept
}
