// Page tests of games against the computer, and of setting one up.
import test_tabs { BrowserTab, css, open_tab, wait }
import ./helpers/games { crossroads, short_game }
import ./helpers/hearing { SilentSpeaker, heard }
import ./helpers/opening { skip_to }
import ./helpers/pressing { begin, put }
import ./helpers/reading { lanterns, pad, players, said }
import ./speaker { Speaker }

with test_tabs, Speaker = SilentSpeaker {}

test "the rival answers after a moment, and nobody can move for it" {
  tab = open_tab("/")
  put(tab, "mi", 1)
  expect said(tab) == ["Duckling is thinking…", "You put “mi” on beat 1."]
  expect tab.is_disabled("Choose re") and tab.is_disabled("Choose do")
  tab.press_in(css("#beat-7"), "enter")
  expect lanterns(tab) == ["mi"]
  wait(10s)
  expect said(tab)[0] == "Your turn" and lanterns(tab).size == 2
  expect tab.count(css(".lantern .moon")) == 1
}

test "the rival begins when you play Moon" {
  tab = open_tab("/")
  begin(tab, ["Heron", "Moon", "Choppy"])
  expect tab.texts(css(".hand h2")) == ["Heron", "You"] and tab.count(css(".thread")) == 40
  wait(2s)
  expect tab.count(css(".lantern .sun")) == 1 and not tab.is_disabled("Choose la")
}

test "a new game drops the answer that the rival was thinking of" {
  tab = open_tab("/")
  put(tab, "mi", 1)
  wait(1s)
  begin(tab, [])
  wait(5s)
  expect lanterns(tab).is_empty() and said(tab)[0] == "Your turn"
}

test "canceling the dialog changes nothing" {
  tab = open_tab("/")
  put(tab, "mi", 1)
  for label in ["New game", "Loon", "Cancel", "New game"] { tab.click(label) }
  expect tab.is_checked("Duckling") and lanterns(tab) == ["mi"]
}

test "the rival doesn't interrupt the round" {
  tab = open_tab("/")
  put(tab, "mi", 1)
  tab.click("Listen")
  wait(5s)
  expect lanterns(tab).size == 1 and said(tab)[0] == "Duckling is listening…"
  tab.click("Stop")
  wait(1s)
  expect lanterns(tab).size == 2
}

fn play_first_choice(tab: BrowserTab) {
  for beat in 1..=16 {
    open = pad(tab, beat).cut_text("open to").1 else continue
    note = ["do", "mi", "sol"].first_where(it => open.contains(it)) else continue
    return put(tab, note, beat)
  }
}

test "Loon beats a careless player, and the round is sung" {
  set_time_limit(120s)
  tab = open_tab("/")
  begin(tab, ["Loon"])
  for _ in 0..8 {
    play_first_choice(tab)
    wait(2s)
  }

  expect said(tab) == ["Loon wins", "You have no note left that fits, so the round is finished."]
  expect tab.is_visible("Stop")
  tab.click("Play again")
  expect lanterns(tab).is_empty() and tab.is_visible("Listen") and tab.is_visible("Loon")
}

test "Play again makes Moon into Sun against a rival, and swaps nothing between friends" {
  is_friend = each(false, true)
  tab = open_tab("/")
  begin(tab, ["Moon", if is_friend { "A friend" } else { "Heron" }])
  skip_to(tab, short_game.text)
  tab.click("Play again")
  expect players(tab) == if is_friend { ["Sun", "Moon"] } else { ["You", "Heron"] }
  tab.click("New game")
  expect lanterns(tab).is_empty() and tab.is_checked(if is_friend { "Moon" } else { "Sun" })
}

test "an answer that's waiting for the round to end is dropped by Undo or a new game" {
  tab = open_tab("/")
  put(tab, "mi", 1)
  tab.click("Listen")
  wait(3s)
  if each(true, false) { tab.click("Undo") } else { begin(tab, []) }
  wait(3s)
  expect lanterns(tab).is_empty() and said(tab)[0] == "Your turn"
}

// The different answers that a rival gives at the crossroads, when the last move is taken back and
// made again.
fn answers_of(rival: Str) -> List<Text> {
  tab = open_tab("/")
  begin(tab, [rival, "Choppy"])
  skip_to(tab, crossroads)
  var answers = List<Text>()
  for _ in 0..16 {
    wait(2s)
    answer = said(tab)[1]
    if not answers.has(answer) { answers.push(answer) }
    tab.click("Undo")
    put(tab, "do", 14)
  }

  answers.sorted()
}

test "Duckling answers as Duckling, with more moves than the others would ever choose" {
  set_time_limit(120s)
  expect answers_of("Duckling").size > 3
}

test "Heron answers as Heron, and settles a tie either way" {
  set_time_limit(120s)
  expect answers_of("Heron") == ["Heron put “fa” on beat 3.", "Heron put “la” on beat 5."]
}

test "Loon answers as Loon" {
  set_time_limit(120s)
  expect answers_of("Loon") == ["Loon put “la” on beat 6."]
}

test "the keys do nothing for the rival, and its answer is sung and saved" {
  tab = open_tab("/")
  begin(tab, ["Loon", "Choppy"])
  skip_to(tab, crossroads)
  for key in ["h", "1", "2", "3"] { tab.press(key) }
  wait(1s)
  expect said(tab)[0] == "Loon is thinking…" and Speaker.play.calls.is_empty()
  wait(1s)
  expect heard() == "1:la 0-3, 3:do 1-3"
  tab.reload()
  expect pad(tab, 6) == "Beat 6: Moon's la"
}
