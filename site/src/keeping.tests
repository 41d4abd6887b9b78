import test_tabs { open_tab, wait }
import ./helpers/games { long_game, short_game, three_notes }
import ./helpers/hearing { SilentSpeaker }
import ./helpers/opening { open_for_two, open_saved, open_saved_text }
import ./helpers/pressing { begin, choose_water, play, put }
import ./helpers/reading { lanterns, said, tune, water }
import ./helpers/saves { Save }
import ./speaker { Speaker }

with test_tabs, Speaker = SilentSpeaker {}

test "a reload keeps the game, and the rival still answers" {
  tab = open_tab("/")
  begin(tab, ["Heron", "Breezy"])
  put(tab, "sol", 3)
  tab.reload()
  expect lanterns(tab) == ["sol"] and said(tab)[0] == "Heron is thinking…"
  wait(2s)
  tab.reload()
  tab.click("New game")
  expect lanterns(tab).size == 2 and tab.is_checked("Breezy")
}

test "a reload keeps a game for two, and an undo" {
  tab = open_for_two()
  put(tab, "do", 1)
  put(tab, "re", 2)
  tab.click("Undo")
  tab.reload()
  expect lanterns(tab) == ["do"] and said(tab)[0] == "Moon's turn"
}

test "a damaged save gives a new game" {
  tab = if each(true, false) {
    open_saved_text("oops")
  } else {
    open_saved(Save { game: "calm-a3e4" })
  }

  expect lanterns(tab).is_empty() and said(tab)[0] == "Your turn"
}

test "a finished round can be shared" {
  tab = open_for_two()
  play(tab, short_game.notes)
  tab.click("Share")
  expect (tab.copied() else "").ends_with(short_game.link())
}

test "a shared round is sung, and leaves your own game as it was" {
  tab = open_for_two()
  put(tab, "mi", 2)
  tab.visit(short_game.link())
  tab.press("u")
  expect said(tab)[0] == "A round for you" and lanterns(tab).size == 8
  tab.click("Hear it")
  expect tab.is_visible("Stop")
  tab.click("Play your own")
  expect lanterns(tab) == ["mi"] and tab.address() == "/" and tab.is_visible("Listen")
}

test "a link that was cut short says so" {
  tab = open_tab(each("/?round=calm-a1c", "/?round=calm-a1c6"))
  expect tab.is_visible("That link doesn't hold a finished round.") and lanterns(tab).is_empty()
}

test "a link that breaks a rule is dropped, and leaves your own game as it was" {
  tab = open_for_two()
  put(tab, "mi", 2)
  tab.visit(short_game.link() + "b3")
  expect tab.is_visible("That link doesn't hold a finished round.")
  expect lanterns(tab) == ["mi"] and tab.address() == "/"
}

test "random presses and reloads never break the page" {
  set_time_limit(120s)
  open_tab(each("/", short_game.link())).run_random_steps(60)
}

test "a tab that can't save still refuses and hints by its own game" {
  tab = open_for_two()
  tab.set_storage_full(true)
  play(tab, three_notes.notes)
  put(tab, "re", 13)
  expect said(tab)[0] == "Those two clash"
  tab.click("Hint")
  wait(1s)
  expect said(tab)[0] == "Loon whispers" and lanterns(tab).size == 3
}

test "games go on, and come back, though the browser can't save them" {
  tab = open_for_two()
  tab.set_storage_full(true)
  play(tab, long_game.notes[..2])
  begin(tab, [])
  tab.click("Last game")
  expect lanterns(tab) == ["mi", "re"]
  expect tab.is_visible("Your changes couldn't be saved on this device.")
}

test "the water can be changed though the browser can't save" {
  tab = open_for_two()
  tab.set_storage_full(true)
  play(tab, three_notes.notes)
  for label in ["Breezy", "Choppy"] {
    choose_water(tab, label)
    expect water(tab) == label and tune(tab) == three_notes.tune
  }
}
