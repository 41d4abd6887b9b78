#!/usr/bin/env node
// Steps through whole games in the built page, on drawn screens that are scrolled to drawn places.
// Set SEED to draw others.
import assert from "node:assert/strict"
import { after, test } from "node:test"
import { launch } from "./support/chromium.mjs"
import { longGame, oneNote, saveOf } from "./support/games.mjs"
import { between, drawScreen, largeScreens, openPlayer, pick, smallScreens } from "./support/player.mjs"

const browser = await launch(process.env.SITE)
const player = await openPlayer(browser)
after(() => browser.close())

const saves = [
  saveOf(longGame, oneNote),
  { ...saveOf("choppy-m3i4k3o4e3c6a1l4g1d4p3"), rival: "duckling" },
  { ...saveOf("calm-a1c6e1g6i1k6m1o6", oneNote), rival: "heron", your_side: "moon" },
]

// The panels have least room here, and the buttons' own labels wrap most.
const narrowest = { widths: [560, 570], heights: [320, 360] }

const places = () => player.run(() => ["Earlier", "Later"].map((name) => {
  const { x, y, width, height } = named(name).getBoundingClientRect()
  return [x, y, width, height].join(" ")
}).join(", "))

// Returns every place that the buttons were in, while this one was clicked as far as it goes.
async function clickToTheEnd(name, share) {
  const spot = await player.aimAt(name, share)
  const seen = new Set([await places()])
  while (seen.size === 1 && (await player.run((name) => named(name).ariaDisabled !== "true", name))) {
    assert.equal(await player.click(spot), name)
    seen.add(await places())
  }

  return [...seen]
}

test("Earlier and Later stay in one place on the screen through every step", async () => {
  const faults = []
  for (const kind of [...largeScreens, ...smallScreens, narrowest]) {
    for (const share of [0, pick([0.3, 0.6]), 1]) {
      const [saved, screen] = [pick(saves), drawScreen([kind])]
      await player.show({ saved, presses: ["Look back"] }, screen)
      await player.run((step) => all(".note-list button")[step].click(), between(0, 3))
      for (const name of ["Later", "Earlier"]) {
        const seen = await clickToTheEnd(name, share)
        if (seen.length > 1) faults.push(`${name}: ${JSON.stringify({ screen, share, seen, saved })}`)
      }
    }
  }

  assert.deepEqual(faults, [])
})
