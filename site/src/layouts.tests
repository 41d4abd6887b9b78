// Page tests of where things are, and of what phones and tablets show without scrolling.
import test_tabs { BoundingBox, BrowserTab, css, open_blank_tab, wait }
import ./helpers/games { long_game, short_game }
import ./helpers/hearing { SilentSpeaker }
import ./helpers/opening { open_for_two, open_three_notes, skip_to }
import ./helpers/pressing { begin, look_back, put }
import ./helpers/reading { said, verdict }
import ./speaker { Speaker }

with test_tabs, Speaker = SilentSpeaker {}

fn open_sized(address: Str, size: (Int, Int), has_touch: Bool = true) -> BrowserTab {
  tab = open_blank_tab()
  if has_touch { tab.add_touch_screen() }
  tab.visit(address)
  tab.resize(size.0, size.1)
  tab
}

fn screen_of(size: (Int, Int)) -> BoundingBox {
  BoundingBox { x: 0.0, y: 0.0, width: F64(size.0), height: F64(size.1) }
}

fn is_within(inner: BoundingBox, outer: BoundingBox) -> Bool {
  outer.x <= inner.x
    and inner.x + inner.width <= outer.x + outer.width
    and outer.y <= inner.y
    and inner.y + inner.height <= outer.y + outer.height
}

// The whole ring and these other parts are on the screen, and none covers another.
fn expect_in_view(tab: BrowserTab, size: (Int, Int), others: [BoundingBox]) {
  lilies = tab.bounding_boxes(css(".pad"))
  expect lilies.size == 16 and lilies.all(lily => lily.width >= 44.0)

  // The title shows that the page hasn't been scrolled to reach a button.
  (title, parts) = (tab.bounding_box(css("h1")), [tab.bounding_box(css(".ring"))][..] + others)
  for box in lilies + parts + [title] { expect is_within(box, screen_of(size)) }
  for i, part in parts { expect not parts[..i].any(other => other.overlaps(part)) }
  expect not tab.overflows_horizontally(css("html, .commentary, .hand, .stepper, .note-list"))
}

// The notes of this side, and all that's said.
fn notes_and_words(tab: BrowserTab, side: Str) -> List<BoundingBox> {
  notes = tab.bounding_boxes(css(".hand.{side} button"))
  expect notes.size == 3
  notes + tab.bounding_boxes(css(".commentary [role=status] > *"))
}

// Who can force a win, Earlier and Later.
fn verdict_and_steps(tab: BrowserTab) -> List<BoundingBox> {
  [css(".stepper h2"), "Earlier", "Later"].map(it => tab.bounding_box(it))
}

test "the beats run clockwise from the top" {
  tab = open_for_two()
  [top, right, bottom] = [1, 5, 9].map(beat => tab.bounding_box(css("#beat-{beat}")))
    else panic("three beats give three boxes")
  expect (top.x - bottom.x).abs() < 1.0 and right.x > top.x and top.y < right.y < bottom.y
}

fn is_below(lower: BoundingBox, upper: BoundingBox) -> Bool { lower.y >= upper.y + upper.height }

test "on a low screen, the notes move beside the ring at 560 wide, and have no counts of beats" {
  tab = open_three_notes()
  expect tab.is_visible(css(".hand small"))
  for width in [559, 560] {
    tab.resize(width, 375)
    ring = tab.bounding_box(css(".ring"))
    hands = tab.bounding_boxes(css(".hand"))
    expect hands.size == 2 and not tab.is_visible(css(".hand small"))
    for hand in hands {
      expect is_below(hand, ring) == (width == 559)
      expect (hand.x >= ring.x + ring.width) == (width == 560)
    }
  }
}

test "Hint and Undo are below the prompt up to 1000 wide, and above it from there on" {
  tab = open_three_notes()
  for width in [1000, 1001] {
    tab.resize(width, 700)
    prompt = tab.bounding_box(css(".commentary [role=status]"))
    for button in ["Hint", "Undo"].map(it => tab.bounding_box(it)) {
      expect if width == 1000 { is_below(button, prompt) } else { is_below(prompt, button) }
    }
  }
}

test "the page fits a phone, with a refusal in view" {
  tab = open_for_two()
  tab.resize(360, 660)
  put(tab, "mi", 1)
  put(tab, "fa", 13)
  reason = tab.bounding_box(css(".commentary p"))
  expect reason.y + reason.height <= 660.0
  expect not tab.overflows_horizontally(css("html")) and not tab.overflows_horizontally(css("main"))
}

test "a phone held sideways shows the ring, Moon's notes and the whole refusal" {
  size = each((844, 390), (667, 375))
  tab = open_for_two()
  tab.resize(size.0, size.1)
  put(tab, "mi", 16)
  put(tab, "la", 1)
  expect said(tab)[0] == "Too far to leap"
  expect_in_view(tab, size, notes_and_words(tab, "moon"))
}

test "on any sideways phone, the game is in view whatever is being said" {
  set_time_limit(120s)
  size = each((640, 360), (667, 375), (740, 360), (844, 390), (956, 440))
  tab = open_sized(long_game.link(), size)
  expect_in_view(tab, size, notes_and_words(tab, "sun"))
  tab.click("Play your own")
  expect_in_view(tab, size, notes_and_words(tab, "sun"))
  put(tab, "sol", 1)
  expect said(tab)[0] == "Duckling is thinking…"
  expect_in_view(tab, size, notes_and_words(tab, "moon"))

  // From here on there's a Last game button too.
  begin(tab, ["Moon"])
  skip_to(tab, short_game.text)
  expect said(tab)[0] == "You win!"
  expect_in_view(tab, size, notes_and_words(tab, "sun"))
  begin(tab, ["A friend"])
  put(tab, "sol", 16)
  put(tab, "la", 12)
  expect said(tab)[0] == "Those two clash"
  expect_in_view(tab, size, notes_and_words(tab, "moon"))
  put(tab, "re", 1)
  expect said(tab)[0] == "Too far to leap"
  expect_in_view(tab, size, notes_and_words(tab, "moon"))
  put(tab, "re", 10)
  for (beat, trouble) in [(1, "The tune has to move"), (10, "That beat is taken")] {
    put(tab, "sol", beat)
    expect said(tab)[0] == trouble
    expect_in_view(tab, size, notes_and_words(tab, "sun"))
  }

  tab.click("Hint")
  wait(1s)
  expect said(tab)[0] == "Loon whispers"
  expect_in_view(tab, size, notes_and_words(tab, "sun"))
}

// The water shares a row with Listen and its heading, and makes it no taller.
fn expect_water_takes_no_room(tab: BrowserTab) {
  (row, name) = (tab.bounding_box(css("header:has(.on-water)")), tab.bounding_box(css(".on-water")))
  listen = tab.bounding_box(css(".on-water + button"))
  expect row.height == listen.height and is_within(name, row) and not name.overlaps(listen)
}

test "on a phone, the water takes no more room, and its menu and its refusal are in view" {
  set_time_limit(120s)
  size = each((360, 660), (375, 667), (640, 360), (667, 375), (956, 440))
  (tab, screen) = (open_sized("/", size), screen_of(size))
  begin(tab, ["Choppy"])
  put(tab, "mi", 16)
  expect said(tab)[0] == "Duckling is thinking…"
  expect_water_takes_no_room(tab)
  begin(tab, ["A friend"])
  skip_to(tab, "choppy-p3n4")
  expect_water_takes_no_room(tab)
  tab.tap("Water: Choppy")
  for label in ["Calm", "Breezy"] { expect is_within(tab.bounding_box(label), screen) }
  tab.tap("Breezy")
  expect said(tab)[0] == "Those two clash on Breezy"
  expect is_within(tab.bounding_box(css(".commentary [role=status]")), screen)
  if size.0 > size.1 { expect_in_view(tab, size, notes_and_words(tab, "sun")) }
}

test "either way up, a phone shows the ring, who can force a win, Earlier and Later" {
  set_time_limit(120s)
  size = each((375, 667), (667, 375))
  tab = open_sized("/", size, has_touch: each(true, false))

  // This gives it a Last game button too.
  begin(tab, ["A friend", "Breezy"])
  put(tab, "mi", 1)
  begin(tab, ["Calm"])
  skip_to(tab, long_game.text)
  tab.scroll_by(css("main"), 0.0, 150.0)
  look_back(tab)
  expect verdict(tab)[0] == "Sun can force a win" and tab.is_visible("Last game")
  expect_in_view(tab, size, verdict_and_steps(tab))
  later = tab.bounding_box("Later")
  for (button, presses) in [("Earlier", 6), ("Later", 1), ("Later", 11)] {
    for _ in 0..presses { tab.click(button) }
    expect_in_view(tab, size, verdict_and_steps(tab))
    expect tab.bounding_box("Later") == later
  }
}

test "an upright tablet shows the ring, Moon's notes and the whole refusal" {
  set_time_limit(120s)
  size = each((768, 1024), (768, 954), (600, 900))
  tab = open_three_notes()
  tab.resize(size.0, size.1)
  put(tab, "re", 13)
  expect said(tab)[1] == "One voice would sing “re” on beat 13 while another sings “mi” on beat 1."
  expect_in_view(tab, size, notes_and_words(tab, "moon"))
}
