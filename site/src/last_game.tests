// Page tests of the game that's kept when another takes its place.
import random
import test_tabs { BrowserTab, css, open_tab, wait }
import ./helpers/games { long_game, three_notes }
import ./helpers/hearing { SilentSpeaker }
import ./helpers/opening { open_three_notes }
import ./helpers/pressing { begin, begin_any, finish, pick, play, put, put_anywhere }
import ./helpers/reading { Sight, lanterns, look_at, players, said, tune, water }
import ./speaker { Speaker }

with test_tabs, Speaker = SilentSpeaker {}

test "a finished round comes back silently after Play again and a reload" {
  tab = open_tab("/")
  expect not tab.is_visible("Last game")
  begin(tab, ["A friend"])
  play(tab, long_game.notes)
  tab.click("Play again")
  tab.reload()
  expect lanterns(tab).is_empty()
  plays = Speaker.play.calls.size
  tab.click("Last game")
  expect tune(tab) == long_game.tune and said(tab)[0] == "Moon wins"
  expect Speaker.play.calls.size == plays and not tab.is_visible("Last game")
  tab.click("Undo")
  expect tune(tab) == "mi fa la - sol - mi re mi fa - la - do mi -"
}

test "Play again swaps sides with a rival, whose opening doesn't displace the finished game" {
  tab = open_tab("/")
  begin(tab, ["Heron", "Breezy"])
  finish(tab)
  finished = look_at(tab)
  tab.click("Play again")
  wait(2s)
  expect players(tab) == ["Heron", "You"] and water(tab) == "Breezy"
  expect tab.count(css(".lantern .sun")) == 1 and said(tab)[0] == "Your turn"
  begin(tab, ["Loon"])
  tab.click("Last game")
  expect look_at(tab) == finished and players(tab) == ["You", "Heron"] and water(tab) == "Breezy"
}

test "a new game that's begun from a shared round keeps your own game, and not that round" {
  tab = open_three_notes()
  tab.visit(long_game.link())
  expect not tab.is_visible("Last game")
  begin(tab, ["Choppy"])
  put(tab, "do", 1)
  tab.click("Last game")
  expect tune(tab) == three_notes.tune and water(tab) == "Calm"
  expect said(tab)[0] == "Moon's turn"
  tab.click("Last game")
  expect tune(tab) == "do - - - - - - - - - - - - - - -" and water(tab) == "Choppy"
}

type Step = place | wait_for_rival | undo | play_again | new_game | last_game | see_link | reload

// The game on the page, unless no person has placed a note in it.
fn worth_keeping(tab: BrowserTab) -> Sight? {
  notes = match players(tab).find("You") {
    some(0) => ".lantern .sun"
    some(_) => ".lantern .moon"
    none => ".lantern"
  }

  if tab.count(css(notes)) > 0 { look_at(tab) } else { none }
}

test "Last game is always the latest replaced game that a person played in" {
  set_time_limit(120s)
  var rng = random.new(each(0..4))
  tab = open_tab("/")
  put_anywhere(tab)
  var kept: Sight? = none
  for _ in 0..40 {
    step = pick(edit rng, Step.all)
    if step == :play_again { finish(tab) }
    (before, replaced) = (look_at(tab), worth_keeping(tab))
    match step {
      :place => put_anywhere(tab)
      :wait_for_rival => wait(2s)
      :undo => tab.press("u")
      :play_again => {
        tab.click("Play again")
        kept = replaced
      }
      :new_game => {
        if rng.below(3) == 0 { tab.visit(long_game.link()) }
        begin_any(tab, edit rng)
        if replaced is not none { kept = replaced }
      }
      :last_game => if kept is not none {
        tab.click("Last game")
        expect look_at(tab) == kept
        kept = replaced
      }
      :see_link => {
        tab.visit(long_game.link())
        expect not tab.is_visible("Last game")
        tab.click("Play your own")
      }
      :reload => tab.reload()
    }

    if step is :see_link | :reload { expect look_at(tab) == before }
    expect tab.is_visible("Last game") == (kept is not none)
  }

  if kept is none { return }
  tab.click("Last game")
  expect look_at(tab) == kept
}
