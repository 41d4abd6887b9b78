// Page tests of the layouts for a phone, mostly when it's held sideways, and for an upright tablet.
import test_tabs { BoundingBox, BrowserTab, css, open_blank_tab, wait }
import ./helpers/games { long_game, short_game }
import ./helpers/hearing { SilentSpeaker }
import ./helpers/opening { open_for_two, open_three_notes, skip_to }
import ./helpers/pressing { begin, look_back, put }
import ./helpers/reading { said, verdict }
import ./speaker { Speaker }

with test_tabs, Speaker = SilentSpeaker {}

fn is_within(inner: BoundingBox, outer: BoundingBox) -> Bool {
  outer.x <= inner.x
    and inner.x + inner.width <= outer.x + outer.width
    and outer.y <= inner.y
    and inner.y + inner.height <= outer.y + outer.height
}

// The ring, the notes of this side and all that's said are on the screen, and none covers another.
fn expect_game_in_view(tab: BrowserTab, side: Str, width: Int, height: Int) {
  screen = BoundingBox { x: 0.0, y: 0.0, width: F64(width), height: F64(height) }
  lilies = tab.bounding_boxes(css(".pad"))
  notes = tab.bounding_boxes(css(".hand.{side} button"))
  words = tab.bounding_boxes(css(".commentary [role=status] > *"))
  expect lilies.size == 16 and notes.size == 3 and lilies.all(lily => lily.width >= 44.0)

  // The page hasn't been scrolled to reach a button.
  expect is_within(tab.bounding_box(css("h1")), screen)
  parts = [tab.bounding_box(css(".ring"))][..] + notes + words
  for box in lilies + parts { expect is_within(box, screen) }
  for i, part in parts { expect not parts[..i].any(other => other.overlaps(part)) }
  expect not tab.overflows_horizontally(css("html, .commentary, .hand"))
}

test "a phone held sideways shows the ring, Moon's notes and the whole refusal" {
  (width, height) = each((844, 390), (667, 375))
  tab = open_for_two()
  tab.resize(width, height)
  put(tab, "mi", 16)
  put(tab, "la", 1)
  expect said(tab)[0] == "Too far to leap"
  expect_game_in_view(tab, "moon", width, height)
}

test "on any sideways phone, the game is in view whatever is being said" {
  set_time_limit(120s)
  (width, height) = each((640, 360), (667, 375), (740, 360), (844, 390), (956, 440))
  tab = open_blank_tab()
  tab.add_touch_screen()
  tab.visit(long_game.link())
  tab.resize(width, height)
  expect_game_in_view(tab, "sun", width, height)
  tab.click("Play your own")
  expect_game_in_view(tab, "sun", width, height)
  put(tab, "sol", 1)
  expect said(tab)[0] == "Duckling is thinking…"
  expect_game_in_view(tab, "moon", width, height)

  // From here on there's a Last game button too.
  begin(tab, ["Moon"])
  skip_to(tab, short_game.text)
  expect said(tab)[0] == "You win!"
  expect_game_in_view(tab, "sun", width, height)
  begin(tab, ["A friend"])
  put(tab, "sol", 16)
  put(tab, "la", 12)
  expect said(tab)[0] == "Those two clash"
  expect_game_in_view(tab, "moon", width, height)
  put(tab, "re", 1)
  expect said(tab)[0] == "Too far to leap"
  expect_game_in_view(tab, "moon", width, height)
  put(tab, "re", 10)
  for (beat, trouble) in [(1, "The tune has to move"), (10, "That beat is taken")] {
    put(tab, "sol", beat)
    expect said(tab)[0] == trouble
    expect_game_in_view(tab, "sun", width, height)
  }

  tab.click("Hint")
  wait(1s)
  expect said(tab)[0] == "Loon whispers"
  expect_game_in_view(tab, "sun", width, height)
}

// The water shares a row with Listen and its heading, and makes it no taller.
fn expect_water_takes_no_room(tab: BrowserTab) {
  (row, name) = (tab.bounding_box(css("header:has(.on-water)")), tab.bounding_box(css(".on-water")))
  listen = tab.bounding_box(css(".on-water + button"))
  expect row.height == listen.height and is_within(name, row) and not name.overlaps(listen)
}

test "on a phone, the water takes no more room, and its menu and its refusal are in view" {
  set_time_limit(120s)
  (width, height) = each((360, 660), (375, 667), (640, 360), (667, 375), (956, 440))
  screen = BoundingBox { x: 0.0, y: 0.0, width: F64(width), height: F64(height) }
  tab = open_blank_tab()
  tab.add_touch_screen()
  tab.visit("/")
  tab.resize(width, height)
  begin(tab, ["Choppy"])
  put(tab, "mi", 16)
  expect said(tab)[0] == "Duckling is thinking…"
  expect_water_takes_no_room(tab)
  begin(tab, ["A friend"])
  skip_to(tab, "choppy-p3n4")
  expect_water_takes_no_room(tab)
  tab.tap("Water: Choppy")
  for label in ["Calm", "Breezy"] { expect is_within(tab.bounding_box(label), screen) }
  tab.tap("Breezy")
  expect said(tab)[0] == "Those two clash on Breezy"
  expect is_within(tab.bounding_box(css(".commentary [role=status]")), screen)
  if width > height { expect_game_in_view(tab, "sun", width, height) }
}

// The ring, who can force a win, Earlier and Later are on the screen, and none covers another.
fn expect_look_in_view(tab: BrowserTab, width: Int, height: Int) {
  screen = BoundingBox { x: 0.0, y: 0.0, width: F64(width), height: F64(height) }
  lilies = tab.bounding_boxes(css(".pad"))
  parts = [css(".ring"), css(".stepper h2"), "Earlier", "Later"].map(it => tab.bounding_box(it))
  expect lilies.size == 16 and lilies.all(lily => lily.width >= 44.0)
  for box in lilies + parts[..] + [tab.bounding_box(css("h1"))] { expect is_within(box, screen) }
  for i, part in parts { expect not parts[..i].any(other => other.overlaps(part)) }
  expect not tab.overflows_horizontally(css("html, .stepper, .note-list"))
}

test "either way up, a phone shows the ring, who can force a win, Earlier and Later" {
  set_time_limit(120s)
  (width, height) = each((375, 667), (667, 375))
  tab = open_blank_tab()
  if each(true, false) { tab.add_touch_screen() }
  tab.visit("/")
  tab.resize(width, height)

  // This gives it a Last game button too.
  begin(tab, ["A friend", "Breezy"])
  put(tab, "mi", 1)
  begin(tab, ["Calm"])
  skip_to(tab, long_game.text)
  tab.scroll_by(css("main"), 0.0, 150.0)
  look_back(tab)
  expect verdict(tab)[0] == "Sun can force a win" and tab.is_visible("Last game")
  expect_look_in_view(tab, width, height)
  later = tab.bounding_box("Later")
  for (button, presses) in [("Earlier", 6), ("Later", 1), ("Later", 11)] {
    for _ in 0..presses { tab.click(button) }
    expect_look_in_view(tab, width, height)
    expect tab.bounding_box("Later") == later
  }
}

test "an upright tablet shows the ring, Moon's notes and the whole refusal" {
  set_time_limit(120s)
  (width, height) = each((768, 1024), (768, 954), (600, 900))
  tab = open_three_notes()
  tab.resize(width, height)
  put(tab, "re", 13)
  expect said(tab)[1] == "One voice would sing “re” on beat 13 while another sings “mi” on beat 1."
  expect_game_in_view(tab, "moon", width, height)
}
