// The states that page tests begin from.
import test_tabs { BrowserTab, open_tab }
import ./games { long_game, three_notes }
import ./pressing { begin, play }
import ./saves { Save, saved, store }

pub fn open_for_two() -> BrowserTab {
  tab = open_tab("/")
  begin(tab, ["A friend"])
  tab
}

// Two friends have played mi 1, re 8 and sol 5 on Calm.
pub fn open_three_notes() -> BrowserTab {
  tab = open_for_two()
  play(tab, three_notes.notes)
  tab
}

// Two friends have just played the long game.
pub fn open_finished() -> BrowserTab { open_saved(Save { game: long_game.text }) }

pub fn open_saved(save: Save) -> BrowserTab { open_saved_text(save.text()) }

pub fn open_saved_text(text: Str) -> BrowserTab {
  tab = open_tab("/")
  store(tab, text)
  tab.reload()
  tab
}

// Skips ahead in a game that has just begun on the same water. The rest of the save stays, so the
// rival and the side are those that New game chose.
pub fn skip_to(tab: BrowserTab, game: Str) {
  begun = saved(tab)
  expect begun.game == "{game.cut('-').0}-"
  store(tab, Save { ..begun, game }.text())
  tab.reload()
}
