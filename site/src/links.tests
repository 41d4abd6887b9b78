// Page tests of sharing a round by a link, and of opening one.
import test_tabs { open_tab, wait }
import ./helpers/games { long_game, short_game }
import ./helpers/hearing { SilentSpeaker }
import ./helpers/opening { open_for_two, open_saved }
import ./helpers/pressing { play, put }
import ./helpers/reading { lanterns, said }
import ./helpers/saves { Save, saved_text }
import ./speaker { Speaker }

with test_tabs, Speaker = SilentSpeaker {}

test "a finished round can be shared" {
  tab = open_for_two()
  play(tab, short_game.notes)
  tab.click("Share")
  expect (tab.copied() else "").ends_with(short_game.link())
}

test "a shared round is sung, and leaves your own game as it was" {
  tab = open_for_two()
  put(tab, "mi", 2)
  tab.visit(short_game.link())
  tab.press("u")
  expect said(tab)[0] == "A round for you" and lanterns(tab).size == 8
  tab.click("Hear it")
  expect tab.is_visible("Stop")
  tab.click("Play your own")
  expect lanterns(tab) == ["mi"] and tab.address() == "/" and tab.is_visible("Listen")
}

test "a link that was cut short says so" {
  tab = open_tab(each("/?round=calm-a1c", "/?round=calm-a1c6"))
  expect tab.is_visible("That link doesn't hold a finished round.") and lanterns(tab).is_empty()
}

test "a link that breaks a rule is dropped, and leaves your own game as it was" {
  tab = open_for_two()
  put(tab, "mi", 2)
  tab.visit(short_game.link() + "b3")
  expect tab.is_visible("That link doesn't hold a finished round.")
  expect lanterns(tab) == ["mi"] and tab.address() == "/"
}

test "your own game's rival waits while a shared round shows, and then answers once" {
  tab = open_saved(Save { rival: "heron", game: "calm-a3" })
  first_save = saved_text(tab)
  tab.visit(long_game.link())
  wait(5s)
  expect saved_text(tab) == first_save
  tab.click("Play your own")
  wait(10s)
  expect lanterns(tab).sorted() == ["fa", "mi"] and said(tab)[0] == "Your turn"
}
