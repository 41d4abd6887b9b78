// Page tests of changing the water in the middle of a game.
import test_tabs { BrowserTab, css, open_tab, wait }
import ./helpers/games { lost_on_choppy, one_note, three_notes }
import ./helpers/hearing { SilentSpeaker, heard }
import ./helpers/opening { open_for_two, open_three_notes, skip_to }
import ./helpers/pressing { begin, choose_water, look_back, play, put }
import ./helpers/reading { lanterns, look_at, offers_water, players, said, tune, water }
import ./helpers/saves { saved_text }
import ./speaker { Speaker }
import ./threads { curve }

with test_tabs, Speaker = SilentSpeaker {}

fn has_petals(tab: BrowserTab, sun: Int, moon: Int) -> Bool {
  tab.texts(css(".left")) == ["{sun} petals left", "{moon} petals left"]
}

test "the game goes on silently, and petals, threads, Listen and refusals go by the new water" {
  tab = open_three_notes()
  expect water(tab) == "Calm" and has_petals(tab, 27, 27)
  put(tab, "re", 13)
  expect said(tab)[1] == "One voice would sing “re” on beat 13 while another sings “mi” on beat 1."
  (plays, stops) = (Speaker.play.calls.size, Speaker.stop.calls.size)
  choose_water(tab, "Breezy")
  expect Speaker.play.calls.size == plays and Speaker.stop.calls.size == stops + 1
  expect said(tab)[0] == "Moon's turn" and tab.count(css(".at-fault")) == 0
  expect water(tab) == "Breezy" and tune(tab) == three_notes.tune and has_petals(tab, 24, 18)
  expect List
      .filled_by(15, i => i + 2)
      .filter(beat => tab.count(css(".thread[d='{curve(0, beat - 1)}']")) == 1)
    == [3, 7, 9, 11, 15]
  tab.click("Listen")
  expect heard().starts_with("1:mi 0-1, ") and heard().contains(", 2:mi 2-3, ")
  wait(600ms)
  expect tab.texts(css(".moored")) == ["2", "3"]
  wait(500ms)
  expect tab.texts(css(".moored")) == ["3"]
  put(tab, "la", 3)
  expect said(tab) == [
    "Those two clash",
    "One voice would sing “la” on beat 3 while another sings “sol” on beat 5.",
  ]
  put(tab, "re", 13)
  expect lanterns(tab).size == 4 and has_petals(tab, 11, 13)
}

test "the new water outlasts a reload and Undo" {
  tab = open_three_notes()
  choose_water(tab, "Breezy")
  tab.reload()
  expect water(tab) == "Breezy" and tune(tab) == three_notes.tune
  tab.click("Undo")
  expect water(tab) == "Breezy" and tune(tab) == "mi - - - - - - re - - - - - - - -"
  expect has_petals(tab, 30, 28)
}

test "the last game keeps its own water, and this one is kept on its latest" {
  tab = open_tab("/")
  begin(tab, ["A friend", "Breezy"])
  play(tab, one_note.notes)
  begin(tab, ["Calm"])
  play(tab, three_notes.notes)
  choose_water(tab, "Choppy")
  tab.click("Last game")
  expect water(tab) == "Breezy" and tune(tab) == one_note.tune
  tab.click("Last game")
  expect water(tab) == "Choppy" and tune(tab) == three_notes.tune and has_petals(tab, 24, 18)
}

test "it waits for your turn, costs no turn, and doesn't make the game worth keeping" {
  tab = open_three_notes()
  begin(tab, ["Heron", "Moon"])
  expect said(tab)[0] == "Heron is thinking…" and water(tab) == "Calm" and not offers_water(tab)
  wait(2s)
  opening = tune(tab)
  expect offers_water(tab) and lanterns(tab).size == 1
  choose_water(tab, "Choppy")
  wait(10s)
  expect water(tab) == "Choppy" and tune(tab) == opening and said(tab)[0] == "Your turn"
  expect players(tab) == ["Heron", "You"]
  begin(tab, ["A friend"])
  tab.click("Last game")
  expect water(tab) == "Calm" and tune(tab) == three_notes.tune
}

test "a side with no note on the new water loses, and the finished game is that water's" {
  tab = open_for_two()
  play(tab, lost_on_choppy)
  expect tab.texts(css(".moon .left")) == ["11 petals left"]
  choose_water(tab, "Choppy")
  expect tab.texts(css(".moon .left")) == ["0 petals left"] and said(tab)[0] == "Sun wins"
  finale = Speaker.play.calls.last() else panic("nothing was played")
  expect finale.args.tones.size == 7 * 3 * 3 and finale.args.echo == 0.75
  expect heard().starts_with("1:mi 1-2, ") and heard().contains(", 2:mi 4-5, ")
  expect tab.is_visible("Stop") and water(tab) == "Choppy" and not offers_water(tab)
  tab.click("Share")
  expect (tab.copied() else "").ends_with("?round=choppy-l3d6n3i6b3f6p3")
  look_back(tab)
  expect tab.is_visible("Sun never gave Moon a chance.") and tab.count(css(".note-list small")) == 0
  expect lanterns(tab).is_empty() and water(tab) == "Choppy" and not offers_water(tab)
  for button in ["Done", "Play again"] { tab.click(button) }
  expect lanterns(tab).is_empty() and water(tab) == "Choppy" and offers_water(tab)
}

test "a water on which two notes would clash is refused, and the pair is named, marked and sung" {
  tab = open_for_two()
  play(tab, [("mi", 15), ("fa", 2)])
  (before, first_save) = (look_at(tab), saved_text(tab))
  tab.click("Hint")
  wait(1s)
  choose_water(tab, "Choppy")
  expect said(tab) == [
    "Those two clash on Choppy",
    "One voice would sing “fa” on beat 2 while another sings “mi” on beat 15. The water stays Calm.",
  ]
  expect heard() == "1:fa 0-1, 2:mi 1-2, 1:fa 2-5, 2:mi 2-5"
  expect tab.count(css("#beat-2.at-fault, #beat-15.at-fault")) == 2
  expect tab.name_of(css(".square.at-fault")) == "fa with mi: not allowed"
  expect tab.count(css(".hinted")) == 0 and water(tab) == "Calm" and tune(tab) == before.tune
  expect saved_text(tab) == first_save

  // The next refusal is of a note, on the water that the game is still on.
  put(tab, "sol", 6)
  expect said(tab)[0] == "Those two clash" and heard() == "1:sol 0-1, 2:fa 1-2, 1:sol 2-5, 2:fa 2-5"
  tab.click("Undo")
  choose_water(tab, "Choppy")
  expect water(tab) == "Choppy" and lanterns(tab) == ["mi"]
}

test "a change ends a hint and the singing, but choosing the same water does nothing" {
  tab = open_three_notes()
  busy = each("hint", "hint on its way", "round")
  tab.click(if busy == "round" { "Listen" } else { "Hint" })
  if busy == "hint" { wait(1s) }
  (label, first_save) = (each("Calm", "Breezy"), saved_text(tab))
  choose_water(tab, label)
  wait(1s)
  is_same = label == "Calm"
  expect (tab.is_visible("Stop") or said(tab)[0] == "Loon whispers") == is_same
  expect (saved_text(tab) == first_save) == is_same
}

// On Choppy, these notes make `crossroads`, where Loon's move is la on beat 6.
test "hints and the rival go by the new water" {
  tab = open_tab("/")
  begin(tab, ["Loon"])
  skip_to(tab, "calm-a3h4j3l6")
  choose_water(tab, "Choppy")
  put(tab, "do", 14)
  wait(2s)
  expect said(tab)[1] == "Loon put “la” on beat 6."
  begin(tab, ["A friend", "Calm"])
  skip_to(tab, "calm-a3h4j3l6n1")
  choose_water(tab, "Choppy")
  tab.click("Hint")
  wait(1s)
  expect said(tab) == ["Loon whispers", "Try “la” on beat 6."]
}

test "the keyboard can pass over one water to choose another, and keeps its place" {
  tab = open_three_notes()
  tab.press_in("Water: Calm", "enter")
  for key in ["home", "down"] { tab.press(key) }
  expect tab.is_focused("Breezy") and water(tab) == "Calm"
  for key in ["down", "enter"] { tab.press(key) }
  expect water(tab) == "Choppy" and tab.is_focused("Water: Choppy")
  for key in ["enter", "b", "u", "escape"] { tab.press(key) }
  expect water(tab) == "Choppy"
    and tune(tab) == three_notes.tune
    and tab.is_focused("Water: Choppy")
}
