// Page tests of a tab that has missed another tab's save, as a frozen one may.
import test_tabs { BrowserTab, css, open_tab, wait }
import ./helpers/games { long_game, other_game, three_notes }
import ./helpers/hearing { SilentSpeaker }
import ./helpers/opening { open_finished, open_for_two, open_three_notes }
import ./helpers/pressing {
  begin, choose_water, finish, jump_to, look_back, play, put, put_anywhere,
}
import ./helpers/reading { is_looking_back, lanterns, said, tune, water }
import ./helpers/saves { Save, miss_a_save, saved_text, store }
import ./speaker { Speaker }

with test_tabs, Speaker = SilentSpeaker {}

test "a tab that has missed a save can't lose it, whatever is pressed there" {
  press = each("#beat-1", "Undo", "Last game", "Play again", "Play your own", "Begin", "nothing")
  tab = open_tab("/")
  put(tab, "mi", 1)
  begin(tab, ["Heron"])
  put(tab, "do", 3)
  match press {
    "nothing" => {}
    "Play again" => finish(tab)
    "Play your own" => tab.visit(long_game.link())
    else => wait(2s)
  }

  if press == "Begin" { tab.click("New game") }
  miss_a_save(tab, Save { game: other_game.text })
  match press {
    "nothing" => {}
    "#beat-1" => put_anywhere(tab)
    else => tab.click(press)
  }

  wait(5s)
  if press == "Begin" { tab.click("Last game") }
  for shown in [tab, open_tab("/")] {
    expect tune(shown) == other_game.tune and said(shown)[0] == "Moon's turn"
  }
}

test "Last game ends a look back in a tab that has missed a save, and only brings it up to date" {
  tab = open_finished()
  tab.click("Play again")
  put(tab, "do", 1)
  for button in ["Last game", "Look back"] { tab.click(button) }
  miss_a_save(tab, Save { game: other_game.text })
  tab.click("Last game")
  expect not is_looking_back(tab) and tune(tab) == other_game.tune
}

test "a try in a tab that has missed a save keeps the newest game" {
  tab = open_finished()
  if each(true, false) { tab.visit(long_game.link()) }
  tab.click("Look back")
  jump_to(tab, 2)
  miss_a_save(tab, Save { game: other_game.text })
  tab.click("Try from here")
  expect tune(tab) == "mi - - - - - - re - - - - - - - -"
  tab.click("Last game")
  expect tune(tab) == other_game.tune
}

// The notes that this tab still shows would fit on Breezy, and clash on Choppy.
test "in a tab that has missed a save, any choice of water only brings it up to date" {
  tab = open_for_two()
  play(tab, [("mi", 15), ("fa", 2)])
  newer = Save { game: "calm-a3" }
  miss_a_save(tab, newer)
  plays = Speaker.play.calls.size
  choose_water(tab, each("Breezy", "Choppy", "Calm"))
  expect lanterns(tab) == ["mi"] and water(tab) == "Calm" and said(tab)[0] == "Moon's turn"
  expect Speaker.play.calls.size == plays and saved_text(tab) == newer.text()
}

// It shows mi 1, re 8 and sol 5 on Calm, and Moon holds re.
fn open_outdated(newer: Save) -> BrowserTab {
  tab = open_three_notes()
  tab.click("Choose re")
  miss_a_save(tab, newer)
  tab
}

test "a tab that has missed a change of water doesn't refuse a note by the old one" {
  newer = Save { game: "breezy-a3h2e5" }
  tab = open_outdated(newer)
  plays = Speaker.play.calls.size
  tab.click(css("#beat-13"))
  expect lanterns(tab).size == 3 and water(tab) == "Breezy" and said(tab)[0] == "Moon's turn"
  expect tab.texts(css(".left")) == ["24 petals left", "18 petals left"]
  expect Speaker.play.calls.size == plays and saved_text(tab) == newer.text()
  put(tab, "re", 13)
  expect lanterns(tab).size == 4 and tab.texts(css(".left")) == ["11 petals left", "13 petals left"]
}

test "in a tab that has missed a new game, Hint or a lily only shows the empty ring" {
  tab = open_outdated(Save { game: "calm-" })
  tab.click(each("Hint", css("#beat-1")))
  wait(1s)
  expect lanterns(tab).is_empty()
    and tab.texts(css(".left")) == ["48 petals left", "48 petals left"]
  expect said(tab)[0] == "Sun's turn" and tab.count(css(".hinted, .at-fault")) == 0
}

type Showing = your_turn | rivals_turn | finished | looking_back

test "whatever an outdated tab shows, any lily or Hint only brings it up to date" {
  set_time_limit(120s)
  tab = open_tab("/")
  showing = Showing.all[each(0..Showing.all.size)]
  older = match showing {
    :your_turn => Save { game: three_notes.text }
    :rivals_turn => Save { rival: "heron", game: three_notes.text }
    :finished | :looking_back => Save { game: long_game.text }
  }

  // In the first of those, re would find these beats taken, too far a leap, free, and a clash.
  for press in ["#beat-1", "#beat-4", "#beat-10", "#beat-13", "h"] {
    store(tab, older.text())
    if showing == :looking_back { look_back(tab) }
    newer = Save { game: other_game.text }
    miss_a_save(tab, newer)
    plays = Speaker.play.calls.size
    if press == "h" { tab.press(press) } else { tab.press_in(css(press), "enter") }
    wait(100ms)
    expect tune(tab) == other_game.tune and water(tab) == "Choppy"
    expect said(tab) == ["Moon's turn", "Sun put “do” on beat 7."]
    expect Speaker.play.calls.size == plays and saved_text(tab) == newer.text()
  }
}

test "a hint isn't given if a save is missed while it's being worked out" {
  tab = open_three_notes()
  tab.click("Hint")
  plays = Speaker.play.calls.size
  miss_a_save(tab, Save { game: "calm-" })
  wait(1s)
  expect lanterns(tab).is_empty() and said(tab)[0] == "Sun's turn"
  expect tab.count(css(".hinted")) == 0 and Speaker.play.calls.size == plays
}

test "a shared round stays when a lily or Hint finds a newer save" {
  tab = open_tab(long_game.link())
  miss_a_save(tab, Save { game: "calm-a3" })
  if each(true, false) { tab.press("h") } else { tab.press_in(css("#beat-4"), "enter") }
  wait(1s)
  expect tune(tab) == long_game.tune and said(tab)[0] == "A round for you"
}
