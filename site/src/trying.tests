// Page tests of Try from here.
import test_tabs { BrowserTab, css, open_tab, wait }
import ./helpers/games { long_game, three_notes }
import ./helpers/hearing { SilentSpeaker }
import ./helpers/opening { open_finished, open_three_notes }
import ./helpers/pressing { begin, finish, jump_to, look_back, put }
import ./helpers/reading { is_looking_back, lanterns, look_at, marked, players, said, tune, water }
import ./speaker { Speaker }

with test_tabs, Speaker = SilentSpeaker {}

fn try_from(tab: BrowserTab, step: Int) {
  tab.click("Look back")
  jump_to(tab, step)
  tab.click("Try from here")
}

test "a try from a shared round is a game between friends, and keeps your own game" {
  tab = open_three_notes()
  tab.visit("/?round=choppy-m3i4k3o4e3c6a1l4g1d4p3")
  look_back(tab)
  expect tab.texts(css(".note-list button:has(small)")) == ["mi 5 slip", "fa 12 last slip"]
  expect lanterns(tab).size == 7 and marked(tab) == "fa 7, la 8"
  tab.click("Try from here")
  expect players(tab) == ["Sun", "Moon"] and water(tab) == "Choppy" and tab.address() == "/"
  expect tune(tab) == "do - la - mi - - - fa - mi - mi - fa -" and said(tab)[0] == "Moon's turn"
  expect marked(tab) == "" and not is_looking_back(tab) and not tab.is_visible("Look back")
  put(tab, "la", 8)
  tab.reload()
  expect tune(tab) == "do - la - mi - - la fa - mi - mi - fa -"
  tab.click("Last game")
  expect tune(tab) == three_notes.tune and water(tab) == "Calm"
}

test "a try from a shared round doesn't take the rival of your own game" {
  tab = open_tab("/")
  begin(tab, ["Heron", "Breezy"])
  tab.visit(long_game.link())
  try_from(tab, 1)
  wait(5s)
  expect players(tab) == ["Sun", "Moon"] and water(tab) == "Calm" and lanterns(tab) == ["mi"]
}

test "an untouched try never displaces the kept game, even after a reload, but a played one is kept" {
  tab = open_finished()
  try_from(tab, 6)
  tab.reload()
  begin(tab, [])
  tab.click("Last game")
  expect tune(tab) == long_game.tune
  try_from(tab, 6)
  put(tab, "do", 2)
  tab.click("Last game")
  expect tune(tab) == long_game.tune
  tab.click("Last game")
  expect tune(tab) == "mi do - - sol - - re - fa - la - - mi -"
}

test "the rival answers a try once, and that doesn't make it worth keeping" {
  set_time_limit(120s)
  (tab, other) = (open_tab("/"), open_tab("/"))
  begin(tab, ["Heron", "Breezy"])
  finish(tab)
  finished = look_at(tab)
  try_from(tab, 3)
  expect lanterns(tab).size == 3 and said(tab)[0] == "Heron is thinking…"
  wait(10s)
  expect lanterns(tab).size == 4 and said(tab)[0] == "Your turn" and look_at(other) == look_at(tab)
  expect players(tab) == ["You", "Heron"] and water(tab) == "Breezy"
  tab.click("Last game")
  expect look_at(tab) == finished and not tab.is_visible("Last game")
}

test "copied notes can be undone, and only a note that's placed afresh counts" {
  tab = open_finished()
  try_from(tab, 6)
  for _ in 0..2 { tab.click("Undo") }
  tab.reload()
  expect tune(tab) == "mi - - - sol - - re - fa - - - - - -"
  is_placed_again = each(true, false)
  if is_placed_again { put(tab, "mi", 15) }
  begin(tab, [])
  tab.click("Last game")
  expect lanterns(tab).size == if is_placed_again { 5 } else { 12 }
}

test "a try that was kept still knows which of its notes were copied" {
  tab = open_finished()
  try_from(tab, 6)
  put(tab, "do", 2)
  tab.click("Last game")
  tab.reload()
  for button in ["Last game", "Undo", "Last game"] { tab.click(button) }
  expect tune(tab) == long_game.tune and not tab.is_visible("Last game")
}

test "there's a try from the empty ring and from before the last note, but not from after it" {
  tab = open_finished()
  look_back(tab)
  jump_to(tab, 11)
  tab.click("Later")
  expect not tab.is_visible("Try from here")
  step = each(0, 11)
  jump_to(tab, step)
  tab.click("Try from here")
  expect lanterns(tab).size == step and tab.is_visible("Last game")
}
