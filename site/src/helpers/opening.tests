// The states that page tests begin from.
import test_tabs { BrowserTab, open_tab }
import ./games { long_game, three_notes }
import ./pressing { begin, play }

pub fn open_for_two() -> BrowserTab {
  tab = open_tab("/")
  begin(tab, ["A friend"])
  tab
}

// Two friends have played mi 1, re 8 and sol 5 on Calm.
pub fn open_three_notes() -> BrowserTab {
  tab = open_for_two()
  play(tab, three_notes.notes)
  tab
}

// Skips ahead in a game that has just begun, by writing this one into its save.
pub fn skip_to(tab: BrowserTab, game: Str) {
  saved = tab.stored(:local, "game") else panic("no game has begun")
  tab.store(:local, "game", saved.replace("{game.cut('-').0}-", game))
  tab.reload()
}

// Two friends have just played the long game.
pub fn open_finished() -> BrowserTab {
  tab = open_for_two()
  skip_to(tab, long_game.text)
  tab
}
