// Page tests of pressing a button, and then the same spot of the screen again.
import test_tabs { BrowserTab, css, wait }
import ./helpers/games { long_game, one_note }
import ./helpers/hearing { SilentSpeaker }
import ./helpers/opening { open_saved }
import ./helpers/pressing { jump_to, look_back }
import ./helpers/reading { is_looking_back, lanterns, said, tune, water }
import ./helpers/saves { Save, saved, saved_text }
import ./speaker { Speaker }

with test_tabs, Speaker = SilentSpeaker {}

const large_sizes = [(1024, 768), (1280, 720), (1366, 768), (1920, 1080)]
const small_sizes = [(820, 1180), (768, 1024), (375, 667), (667, 375)]

// The long game is showing, and the last game is sol 4 on Breezy.
fn open_both(size: (Int, Int)) -> BrowserTab {
  tab = open_saved(Save { game: long_game.text }.with_last(Save { game: one_note.text }))
  tab.resize(size.0, size.1)
  tab
}

// The game, and then the last game.
fn saved_games(tab: BrowserTab) -> List<Text> {
  save = saved(tab)
  if save.last is some(last) { [save.game, last.game] } else { [save.game] }
}

// The middle of a button on the screen, once it has been scrolled into view.
fn middle_of(tab: BrowserTab, button: Str) -> (F64, F64) {
  tab.hover(button)
  box = tab.bounding_box(button)
  (box.x + box.width / 2.0, box.y + box.height / 2.0)
}

// Clicks whatever is at this spot of the screen, and waits a second.
fn click_at(tab: BrowserTab, spot: (F64, F64)) {
  lake = tab.bounding_box(css(".lake"))
  tab.point_at(css(".lake"), spot.0 - lake.x, spot.1 - lake.y)
  tab.pointer_down()
  tab.pointer_up()
  wait(1s)
}

// The column of each button in the row, by where its middle is.
fn columns(tab: BrowserTab) -> List<Text> {
  row = tab.bounding_box(css(".button-row"))
  tab.texts(css(".button-row > button")).map(name => {
    box = tab.bounding_box(name)
    "{name} {(5.0 * (box.x + box.width / 2.0 - row.x) / row.width).ceil().to_fixed(0)}"
  })
}

test "each button keeps to its own column, in every row" {
  tab = open_both((1366, 768))
  expect columns(tab) == ["Look back 1", "Play again 2", "Undo 3", "Share 4", "Last game 5"]
  look_back(tab)
  expect columns(tab) == ["Done 1", "Earlier 2", "Later 3", "Try from here 4", "Last game 5"]
  tab.click("Last game")
  expect columns(tab) == ["Hint 1", "Undo 3", "Last game 5"]
  tab.visit(long_game.link())
  expect columns(tab) == ["Look back 1", "Hear it 2", "Play your own 4"]
}

test "on a large screen, each click on the spot of Last game swaps the games" {
  set_time_limit(120s)
  tab = open_both(large_sizes[each(0..large_sizes.size)])
  spot = middle_of(tab, "Last game")
  for _ in 0..2 {
    click_at(tab, spot)
    expect tune(tab) == one_note.tune and water(tab) == "Breezy"
    click_at(tab, spot)
    expect tune(tab) == long_game.tune and water(tab) == "Calm"
  }
}

test "on a smaller screen, both games have all their notes after two clicks on Last game" {
  set_time_limit(120s)
  tab = open_both(small_sizes[each(0..small_sizes.size)])
  spot = middle_of(tab, "Last game")
  click_at(tab, spot)
  expect saved_games(tab) == [one_note.text, long_game.text]
  click_at(tab, spot)
  expect saved_games(tab).sorted() == [one_note.text, long_game.text]
}

test "two clicks on Undo take back two notes of a finished game" {
  tab = open_both((1366, 768))
  spot = middle_of(tab, "Undo")
  for _ in 0..2 { click_at(tab, spot) }
  expect lanterns(tab).size == 10 and said(tab) == ["Sun's turn", "Moon put “fa” on beat 2."]
  expect tab.count(css(".hinted")) == 0
  expect saved_games(tab) == ["calm-a3h2e5j4o3l6n1c6i3b4", one_note.text]
}

test "clicks on one spot of Earlier or Later step through the whole game, and save nothing" {
  set_time_limit(120s)
  sizes = large_sizes[..] + small_sizes
  tab = open_both(sizes[each(0..sizes.size)])
  first_save = saved_text(tab)
  look_back(tab)
  jump_to(tab, 11)
  tab.click("Later")
  earlier = middle_of(tab, "Earlier")
  for notes in reverse 0..12 {
    click_at(tab, earlier)
    expect is_looking_back(tab) and lanterns(tab).size == notes
  }

  later = middle_of(tab, "Later")
  for notes in 1..=12 {
    click_at(tab, later)
    expect is_looking_back(tab) and lanterns(tab).size == notes
  }

  expect saved_text(tab) == first_save
}

test "on an upright tablet, two clicks on Look back change neither game" {
  tab = open_both((768, 1024))
  spot = middle_of(tab, "Look back")
  for _ in 0..2 { click_at(tab, spot) }
  expect saved_games(tab) == [long_game.text, one_note.text]
}

test "on a large screen, Last game comes back to the game that was being looked at" {
  set_time_limit(120s)
  tab = open_both(large_sizes[each(0..large_sizes.size)])
  look_back(tab)
  spot = middle_of(tab, "Last game")
  click_at(tab, spot)
  expect saved_games(tab) == [one_note.text, long_game.text]
  click_at(tab, spot)
  expect saved_games(tab) == [long_game.text, one_note.text]
}

// There's a line more to say after two notes than after three, which would make the page shorter.
test "Later stays still on a page that's scrolled to its end" {
  tab = open_both((1366, 768))
  look_back(tab)
  jump_to(tab, 2)
  tab.scroll_by(css(".stepper"), 0.0, 2000.0)
  (spot, box) = (middle_of(tab, "Later"), tab.bounding_box("Later"))
  for _ in 0..3 {
    click_at(tab, spot)
    expect tab.bounding_box("Later") == box
  }
}

test "on a page that's scrolled to its end, no lily slides under Try from here" {
  set_time_limit(120s)
  tab = open_both(each((600, 900), (390, 844)))
  look_back(tab)
  jump_to(tab, 0)
  tab.scroll_by(css(".stepper"), 0.0, 2000.0)
  (spot, ring) = (middle_of(tab, "Try from here"), tab.bounding_box(css(".ring")))
  for _ in 0..2 { click_at(tab, spot) }
  expect saved_games(tab) == ["calm-", long_game.text]
  expect tab.bounding_box(css(".ring")) == ring
}
