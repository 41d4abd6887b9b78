#!/usr/bin/env node
// Checks what the built page shows without scrolling, in drawn upright windows. Set SEED to draw
// others.
import assert from "node:assert/strict"
import { after, test } from "node:test"
import { launch } from "./support/chromium.mjs"
import { linkTo, longGame, oneNote, saveOf, threeNotes } from "./support/games.mjs"
import { drawScreen, openPlayer } from "./support/player.mjs"

const browser = await launch(process.env.SITE)
const player = await openPlayer(browser)
after(() => browser.close())

// The layout changes between 780 and 781.
const tablets = [
  { widths: [600, 780], heights: [900, 1024] },
  { widths: [600, 780], heights: [900, 1400] },
  { widths: [781, 834], heights: [900, 1400] },
]

const playing = ".ring, .pad, .hand button, .commentary [role=status]"
const lookingBack = ".ring, .pad, .stepper h2, .stepper button"

const scenes = {
  "the first prompt": [playing, { saved: { ...saveOf("calm-"), rival: "duckling" } }],
  "a prompt": [playing, { saved: saveOf(threeNotes, oneNote) }],
  "a refused leap": [playing, { saved: saveOf("calm-p3"), presses: ["Choose la", "beat-1"] }],
  "a refused water": [playing, { saved: saveOf("choppy-p3n4"), presses: ["Water: Choppy", "Breezy"] }],
  "a result": [playing, { saved: { ...saveOf(longGame, oneNote), rival: "duckling" } }],
  "a shared round": [playing, { saved: saveOf(oneNote), address: linkTo(longGame) }],
  "Look back": [lookingBack, { saved: saveOf(longGame, oneNote), presses: ["Look back"] }],
}

// This runs in the page.
function outOfView(selector) {
  return all(selector).filter((element) => {
    const { left, right, top, bottom } = element.getBoundingClientRect()
    return left < 0 || right > innerWidth || top < 0 || bottom + scrollY > innerHeight
  }).map(nameOf)
}

for (const [title, [selector, scene]] of Object.entries(scenes)) {
  test(`an upright tablet shows the whole ring, and ${title}`, async () => {
    for (const kind of [...tablets, ...tablets]) {
      const screen = drawScreen([kind])
      await player.show(scene, screen)
      assert.deepEqual(await player.run(outOfView, selector), [], JSON.stringify(screen))
    }
  })
}
