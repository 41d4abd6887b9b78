// Page tests of the save: reloads, saves that are damaged or old, and a browser that can't save.
import test_tabs { open_tab, wait }
import ./helpers/games { long_game, short_game, three_notes }
import ./helpers/hearing { SilentSpeaker }
import ./helpers/opening { open_for_two, open_saved, open_saved_text }
import ./helpers/pressing { begin, choose_water, play, put }
import ./helpers/reading { lanterns, look_at, players, said, tune, water }
import ./helpers/saves { Save, saved, saved_text }
import ./speaker { Speaker }

with test_tabs, Speaker = SilentSpeaker {}

test "a reload keeps the game, and the rival still answers" {
  tab = open_tab("/")
  begin(tab, ["Heron", "Breezy"])
  put(tab, "sol", 3)
  tab.reload()
  expect lanterns(tab) == ["sol"] and said(tab)[0] == "Heron is thinking…"
  wait(2s)
  tab.reload()
  tab.click("New game")
  expect lanterns(tab).size == 2 and tab.is_checked("Breezy")
}

test "a reload keeps a game for two, and an undo" {
  tab = open_for_two()
  put(tab, "do", 1)
  put(tab, "re", 2)
  tab.click("Undo")
  tab.reload()
  expect lanterns(tab) == ["do"] and said(tab)[0] == "Moon's turn"
}

test "a damaged save gives a new game" {
  tab = if each(true, false) {
    open_saved_text("oops")
  } else {
    open_saved(Save { game: "calm-a3e4" })
  }

  expect lanterns(tab).is_empty() and said(tab)[0] == "Your turn"
}

test "a saved game that breaks a rule is dropped, and the other one isn't" {
  (game, last) = each(("calm-a3", "calm-a3e4"), ("calm-a3e4", "calm-a3"))
  tab = open_saved(Save { game }.with_last(Save { game: last }))
  if last == "calm-a3" { tab.click("Last game") }
  expect lanterns(tab) == ["mi"] and not tab.is_visible("Last game")
}

test "a save that has more copied notes than notes is dropped" {
  tab = open_saved(Save { game: "calm-a3", copied: each(-1, 2) })
  expect lanterns(tab).is_empty() and said(tab)[0] == "Your turn"
}

test "a saved last game is dropped unless a person has placed a note in it" {
  (game, is_kept) = each(("calm-a3", false), ("calm-a3h2", true))
  last = Save { rival: "heron", your_side: "moon", game }
  tab = open_saved(Save { game: three_notes.text }.with_last(last))
  expect tune(tab) == three_notes.tune and tab.is_visible("Last game") == is_kept
}

test "a save with every field opens, and one with no last game has just the other five" {
  tab = open_saved_text(
    `{"rival":"heron","your_side":"sun","game":"calm-a3h2e5j4o3l6",`
      + `"last":{"rival":"loon","your_side":"moon","game":"breezy-a3h2e5","copied":1},`
      + `"seed":5,"copied":6}`
  )

  expect lanterns(tab).size == 6
    and players(tab) == ["You", "Heron"]
    and said(tab)[0] == "Your turn"
  tab.click("Last game")
  expect tune(tab) == three_notes.tune and water(tab) == "Breezy"
  expect players(tab) == ["Loon", "You"] and not tab.is_visible("Last game")
  next_seed = saved(tab).seed else panic("the save has no seed")
  expect saved(tab)
    == Save { rival: "loon", your_side: "moon", game: "breezy-a3h2e5", copied: 1, seed: next_seed }
  expect not saved_text(tab).contains("last")
}

test "a game that was saved before there was a last game opens, and can be kept" {
  tab = open_saved(Save { rival: "heron", your_side: "moon", game: "breezy-a3h2e5" })
  opened = look_at(tab)
  expect opened.tune == three_notes.tune and opened.water == "Breezy"
  expect opened.players == ["Heron", "You"] and not tab.is_visible("Last game")
  begin(tab, ["A friend", "Calm"])
  tab.click("Last game")
  expect look_at(tab) == opened
}

test "a tab that can't save still refuses and hints by its own game" {
  tab = open_for_two()
  tab.set_storage_full(true)
  play(tab, three_notes.notes)
  put(tab, "re", 13)
  expect said(tab)[0] == "Those two clash"
  tab.click("Hint")
  wait(1s)
  expect said(tab)[0] == "Loon whispers" and lanterns(tab).size == 3
}

test "games go on, and come back, though the browser can't save them" {
  tab = open_for_two()
  tab.set_storage_full(true)
  play(tab, long_game.notes[..2])
  begin(tab, [])
  tab.click("Last game")
  expect lanterns(tab) == ["mi", "re"]
  expect tab.is_visible("Your changes couldn't be saved on this device.")
}

test "the water can be changed though the browser can't save" {
  tab = open_for_two()
  tab.set_storage_full(true)
  play(tab, three_notes.notes)
  for label in ["Breezy", "Choppy"] {
    choose_water(tab, label)
    expect water(tab) == label and tune(tab) == three_notes.tune
  }
}

test "random presses and reloads never break the page" {
  set_time_limit(120s)
  open_tab(each("/", short_game.link())).run_random_steps(60)
}
