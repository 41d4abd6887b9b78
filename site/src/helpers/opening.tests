// The states that page tests begin from.
import test_tabs { BrowserTab, open_tab }
import ./games { long_game_link }
import ./pressing { begin }

pub fn open_for_two() -> BrowserTab {
  tab = open_tab("/")
  begin(tab, ["A friend"])
  tab
}

// Skips ahead in a game that has just begun, by writing these moves into its save.
pub fn skip_to(tab: BrowserTab, water: Str, moves: Str) {
  saved = tab.stored(:local, "game") else panic("no game has begun")
  tab.store(:local, "game", saved.replace("{water}-", "{water}-{moves}"))
  tab.reload()
}

// Two friends have just played the long game.
pub fn open_finished() -> BrowserTab {
  tab = open_for_two()
  skip_to(tab, "calm", long_game_link.cut('-').1 else panic("the link has no moves"))
  tab
}
