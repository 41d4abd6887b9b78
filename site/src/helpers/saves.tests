// Reads and writes the browser's save. The format is spelled out apart from keeping.stet's, so that
// the tests notice if that changes.
import json { Json }
import test_tabs { BrowserTab }

// It's a game between friends unless it names a rival. A field that's none is left out, as it is in
// the saves of older versions.
pub data Save {
  rival: Text? = none,
  your_side: Text = "sun",
  game: Text,
  copied: Int? = none,
  last: Box<Save>? = none,
  seed: Int? = none,
}

pub Save is Json

pub fn Save.with_last(self, last: Save) -> Save { Save { ..self, last: Box.of(last) } }

pub fn Save.text(self) -> Text { json.encode_deep(self) }

pub fn saved_text(tab: BrowserTab) -> Text {
  tab.stored(:local, "game") else panic("nothing is saved")
}

pub fn saved(tab: BrowserTab) -> Save { json.decode_strict<Save>(saved_text(tab)) }

// The page takes this as another tab's save.
pub fn store(tab: BrowserTab, text: Str) { tab.store(:local, "game", text) }

// A tab that's frozen, or that was left by a link, isn't told what the others save.
pub fn miss_a_save(tab: BrowserTab, save: Save) {
  tab.store(:local, "game", save.text(), is_heard: false)
}
