// Page tests of a phone that's held sideways.
import test_tabs { BoundingBox, BrowserTab, css }
import ./speaker { Speaker }
import ./steps { SilentSpeaker, open_for_two, put, said }

with test_tabs, Speaker = SilentSpeaker {}

fn is_within(inner: BoundingBox, outer: BoundingBox) -> Bool {
  outer.x <= inner.x
    and inner.x + inner.width <= outer.x + outer.width
    and outer.y <= inner.y
    and inner.y + inner.height <= outer.y + outer.height
}

// The ring, the notes of this side and all that's said are on the screen, and none covers another.
fn expect_game_in_view(tab: BrowserTab, side: Str, width: Int, height: Int) {
  screen = BoundingBox { x: 0.0, y: 0.0, width: F64(width), height: F64(height) }
  lilies = tab.bounding_boxes(css(".pad"))
  notes = tab.bounding_boxes(css(".hand.{side} button"))
  words = tab.bounding_boxes(css(".commentary [role=status] > *"))
  expect lilies.size == 16 and notes.size == 3 and lilies.all(lily => lily.width >= 44.0)

  // The page hasn't been scrolled to reach a button.
  expect is_within(tab.bounding_box(css("h1")), screen)
  parts = [tab.bounding_box(css(".ring"))][..] + notes + words
  for box in lilies + parts { expect is_within(box, screen) }
  for i, part in parts { expect not parts[..i].any(other => other.overlaps(part)) }
  expect not tab.overflows_horizontally(css("html, .commentary, .hand"))
}

test "a phone held sideways shows the ring, Moon's notes and the whole refusal" {
  (width, height) = each((844, 390), (667, 375))
  tab = open_for_two()
  tab.resize(width, height)
  put(tab, "mi", 16)
  put(tab, "la", 1)
  expect said(tab)[0] == "Too far to leap"
  expect_game_in_view(tab, "moon", width, height)
}
