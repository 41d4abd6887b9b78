// What the page tests do, and what they read back. Beats are counted from 1, as the page shows
// them.
import test_tabs { BrowserTab, css }

pub fn put(tab: BrowserTab, note: Str, beat: Int) {
  tab.click("Choose {note}")
  tab.click(css("#beat-{beat}"))
}

pub fn pad(tab: BrowserTab, beat: Int) -> Text {
  tab.attribute(css("#beat-{beat}"), "aria-label") else panic("the beat has no label")
}

pub fn said(tab: BrowserTab) -> List<Text> { tab.texts(css(".commentary [role=status] > *")) }

pub fn lanterns(tab: BrowserTab) -> List<Text> { tab.texts(css(".lantern")) }
