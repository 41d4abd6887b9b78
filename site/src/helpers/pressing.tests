// What a page test does. Beats are counted from 1, as the page shows them.
import random { Rng }
import test_tabs { BrowserTab, css, wait }
import ./reading { water }

pub fn begin(tab: BrowserTab, options: [Str]) {
  tab.click("New game")
  for option in options { tab.click(option) }
  tab.click("Begin")
}

pub fn pick<T: Copy>(edit rng: Rng, options: [T]) -> T { options[rng.below(options.size)] }

// A rival is chosen first, since friends can't choose a side.
pub fn begin_any(tab: BrowserTab, edit rng: Rng) {
  side = pick(edit rng, ["Sun", "Moon"])
  rival = pick(edit rng, ["Duckling", "Heron", "Loon", "A friend"])
  begin(tab, ["Duckling", side, rival, pick(edit rng, ["Calm", "Breezy", "Choppy"])])
}

pub fn put(tab: BrowserTab, note: Str, beat: Int) {
  tab.click("Choose {note}")
  tab.click(css("#beat-{beat}"))
}

pub fn play(tab: BrowserTab, moves: [(Text, Int)]) {
  for (note, beat) in moves { put(tab, note, beat) }
}

// Puts the note that's held on the first lily that takes it, if it's a person's turn.
pub fn put_anywhere(tab: BrowserTab) {
  if tab.count(css(".fits")) > 0 { tab.click(css(".fits:not(.fits ~ *)")) }
}

pub fn finish(tab: BrowserTab) {
  while not tab.is_visible("Play again") {
    if tab.count(css(".fits")) > 0 { put_anywhere(tab) } else { wait(2s) }
  }
}

pub fn choose_water(tab: BrowserTab, label: Str) {
  tab.click("Water: {water(tab)}")
  tab.click(label)
}

pub fn look_back(tab: BrowserTab) {
  tab.click("Look back")
  wait(1s)
}

// Goes to just before the note that was placed at this step.
pub fn jump_to(tab: BrowserTab, step: Int) {
  tab.click(css(".note-list li:nth-child({step + 1}) button"))
}
