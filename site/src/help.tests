// Page tests of How to play.
import test_tabs { css, open_tab }
import ./helpers/hearing { SilentSpeaker }
import ./speaker { Speaker }

with test_tabs, Speaker = SilentSpeaker {}

test "the help opens and closes" {
  tab = open_tab("/")
  tab.click("How to play")
  expect tab.count(css("dialog li")) == 3
  tab.click("To the lake")
  expect tab.count(css("dialog")) == 0
}

test "the help explains looking back, and its key" {
  tab = open_tab("/")
  tab.click("How to play")
  for words in ["Look back", "Earlier and Later", "slip", "turning point", "Try from here"] {
    expect tab.has_text(css("dialog"), words)
  }

  tab.click("Playing by keyboard")
  expect tab.is_visible("Stop looking back")
}

test "How to play mentions the change" {
  tab = open_tab("/")
  tab.click("How to play")
  expect tab.has_text(css("dialog"), "Change the water on your turn")
}
