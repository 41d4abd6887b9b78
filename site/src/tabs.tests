// Page tests of several tabs that share one game, and hear of each other's saves.
import random
import test_tabs { css, open_tab, wait }
import ./helpers/games { long_game, lost_on_choppy }
import ./helpers/hearing { SilentSpeaker }
import ./helpers/opening { open_finished, open_for_two, open_three_notes }
import ./helpers/pressing {
  begin, begin_any, choose_water, look_back, pick, play, put, put_anywhere,
}
import ./helpers/reading {
  is_looking_back, lanterns, look_at, marked, offers_water, said, tune, water,
}
import ./helpers/saves { saved_text, store }
import ./speaker { Speaker }

with test_tabs, Speaker = SilentSpeaker {}

test "a forgotten tab follows the game, and its move adds to it" {
  (a, c) = (open_for_two(), open_tab(long_game.link()))
  put(a, "mi", 1)
  b = open_tab("/")
  plays = Speaker.play.calls.size
  play(b, long_game.notes[1..5])
  expect lanterns(a).size == 5

  // B sang each note as it was chosen and as it was placed, which leaves none for A.
  expect Speaker.play.calls.size == plays + 8
  put(a, "la", 12)
  expect tune(b) == "mi - - - sol - - re - fa - la - - mi -"
  for tab in [a, b] {
    tab.reload()
    expect tune(tab) == "mi - - - sol - - re - fa - la - - mi -"
  }

  expect tune(c) == long_game.tune and said(c)[0] == "A round for you"
}

test "other tabs follow a change of water, but a shared round stays on its own" {
  (a, b, c) = (open_three_notes(), open_tab("/"), open_tab(long_game.link()))
  put(b, "re", 13)
  b.click("Water: Calm")
  choose_water(a, "Breezy")
  expect water(b) == "Breezy" and lanterns(b).size == 3 and look_at(b) == look_at(a)
  expect b.texts(css(".moon .left")) == ["18 petals left"]
  expect tune(c) == long_game.tune and water(c) == "Calm" and not offers_water(c)
}

test "a change of water that ends the game is sung only in its own tab" {
  a = open_for_two()
  play(a, lost_on_choppy)
  (b, plays) = (open_tab("/"), Speaker.play.calls.size)
  b.click("Water: Calm")
  choose_water(a, "Choppy")
  expect Speaker.play.calls.size == plays + 1 and a.is_visible("Stop") and b.is_visible("Listen")
  expect said(b)[0] == "Sun wins" and not offers_water(b) and not b.is_visible("Breezy")
}

test "any change in another tab ends a refusal, a hint and the singing" {
  (a, b) = (open_for_two(), open_tab("/"))
  put(a, "sol", 2)
  begin(a, [])
  put(a, "mi", 1)
  match each("refusal", "hint", "hint on its way", "round") {
    "refusal" => put(b, "fa", 13)
    "hint" => {
      b.click("Hint")
      wait(100ms)
    }
    "hint on its way" => b.click("Hint")
    else => b.click("Listen")
  }

  (stops, change) =
    (Speaker.stop.calls.size, each("move", "Undo", "Last game", "New game", "water"))
  match change {
    "move" => put_anywhere(a)
    "water" => choose_water(a, "Breezy")
    "New game" => begin(a, [])
    else => a.click(change)
  }

  // A move is sung in its own tab, and the other changes stop the sound there too.
  plays = Speaker.play.calls.size
  wait(100ms)
  expect Speaker.stop.calls.size == stops + if change == "move" { 1 } else { 2 }
  expect Speaker.play.calls.size == plays and b.count(css(".moored")) == 3
  expect b.count(css(".at-fault, .hinted")) == 0 and look_at(b) == look_at(a)
}

test "an Undo in another tab ends a look back at your own game, but not at a shared round" {
  (a, b, c) = (open_finished(), open_tab("/"), open_tab(long_game.link()))
  for tab in [a, c] { look_back(tab) }
  expect lanterns(a).size == 6 and lanterns(b).size == 12 and not is_looking_back(b)
  b.click("Undo")
  expect not is_looking_back(a) and lanterns(a).size == 11 and not a.is_visible("Look back")
  expect lanterns(c).size == 6 and marked(c) == "do 2, do 3"

  // The look doesn't come back with the same last note.
  put(b, "re", 16)
  expect tune(a) == long_game.tune and not is_looking_back(a) and a.is_visible("Look back")
}

test "a change of game in another tab ends a look back, even one that's still being worked out" {
  (a, b) = (open_finished(), open_tab("/"))
  change = each("Play again", "Try from here")
  if change == "Try from here" { look_back(b) }
  a.click("Look back")
  if each(true, false) { wait(1s) }
  b.click(change)
  wait(1s)
  expect not is_looking_back(a) and look_at(a) == look_at(b) and marked(a) == ""
  expect lanterns(a).size == if change == "Try from here" { 6 } else { 0 }
}

test "a shared round sings on while another tab plays, and leaving it disturbs nobody" {
  (guest, other) = (open_tab(long_game.link()), open_for_two())
  guest.click("Hear it")
  put(other, "mi", 1)
  put(other, "fa", 13)
  expect guest.is_visible("Stop") and tune(guest) == long_game.tune
  guest.click("Play your own")
  expect lanterns(guest) == ["mi"] and said(other)[0] == "Those two clash"
}

test "a rival answers once for both tabs, even if the one that moved is closed" {
  (a, b) = (open_tab("/"), open_tab("/"))
  put(a, "mi", 1)
  wait(2s)
  answered = look_at(a)
  expect lanterns(a).size == 2 and said(a)[0] == "Your turn" and look_at(b) == answered
  wait(10s)
  expect look_at(a) == answered and look_at(b) == answered
  put_anywhere(a)
  a.close()
  wait(3s)
  expect lanterns(b).size == 4 and said(b)[0] == "Your turn"
}

test "the rival's answer is sung once, in the tab that moved" {
  tabs = [open_tab("/"), open_tab("/"), open_tab("/")]
  for tab in tabs {
    put_anywhere(tab)
    plays = Speaker.play.calls.size
    wait(1700ms)
    for other in tabs { expect (other.count(css(".sung")) > 0) == (other == tab) }
    wait(5s)
    expect Speaker.play.calls.size == plays + 1
  }
}

test "another tab doesn't answer while you listen, but does once you've stopped or gone" {
  (a, b) = (open_tab("/"), open_tab("/"))
  put(a, "mi", 1)
  wait(1s)
  a.click("Listen")
  wait(8s)
  expect lanterns(b) == ["mi"] and said(a)[0] == "Duckling is listening…"
  if each(true, false) { a.click("Stop") } else { a.close() }
  wait(3s)
  expect lanterns(b).size == 2
}

test "tabs that can't hear each other give the same answer, and save the same text" {
  (a, b) = (open_tab("/"), open_tab("/", browser: "apart"))
  begin(a, [each("Duckling", "Heron", "Loon"), "Moon"])
  for _ in 0..3 {
    store(b, saved_text(a))
    wait(5s)
    expect not said(a)[0].ends_with("is thinking…") and look_at(b) == look_at(a)
    expect saved_text(b) == saved_text(a)
    put_anywhere(a)
  }
}

type Step =
  | place
  | pause
  | wait_for_rival
  | undo
  | new_game
  | last_game
  | see_link
  | reload
  | reopen

test "whatever is done in any tab, they all show what a new tab would" {
  set_time_limit(120s)
  var rng = random.new(each(0..3)), tabs = [open_tab("/"), open_tab("/"), open_tab("/")]
  for _ in 0..30 {
    (at, step) = (rng.below(3), pick(edit rng, Step.all[..] + [Step.place, Step.place]))
    (tab, before) = (tabs[at], look_at(tabs[at]))
    match step {
      :place => put_anywhere(tab)
      :pause => wait(700ms)
      :wait_for_rival => wait(3s)
      :undo => tab.press("u")
      :new_game => begin_any(tab, edit rng)
      :last_game => if tab.is_visible("Last game") { tab.click("Last game") }
      :see_link => {
        tab.visit(long_game.link())
        tab.click("Play your own")
      }
      :reload => tab.reload()
      :reopen => {
        tab.close()
        tabs[at] = open_tab("/")
      }
    }

    after = look_at(tabs[at])
    if step is :see_link | :reload | :reopen { expect after == before }
    if step == :wait_for_rival { expect not after.said[0].ends_with("is thinking…") }
    for other in tabs {
      expect look_at(other) == after
      expect other.is_visible("Last game") == tabs[at].is_visible("Last game")
    }
  }
}

test "three tabs that play, undo and change the water in turn all show the same game" {
  set_time_limit(120s)
  var rng = random.new(each(0..2)), tabs = [open_for_two(), open_tab("/"), open_tab("/")]
  for _ in 0..12 {
    if rng.below(4) == 0 { tabs[rng.below(3)].press("u") } else { put_anywhere(tabs[rng.below(3)]) }
    tab = tabs[rng.below(3)]
    if not offers_water(tab) { continue }
    (before, wanted) = (look_at(tab), pick(edit rng, ["Calm", "Breezy", "Choppy"]))
    choose_water(tab, wanted)
    is_refused = said(tab)[0] == "Those two clash on {wanted}"
    for other in tabs {
      expect tune(other) == before.tune
      expect water(other) == if is_refused { before.water } else { wanted }
    }
  }
}
