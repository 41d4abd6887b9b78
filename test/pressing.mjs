#!/usr/bin/env node
// Presses the built page's buttons twice on one spot, on drawn screens that are scrolled to drawn
// places. A page test can't change how the text wraps. Set SEED to draw others.
import assert from "node:assert/strict"
import { after, test } from "node:test"
import { launch } from "./support/chromium.mjs"
import { linkTo, longGame, oneNote, saveOf, threeNotes } from "./support/games.mjs"
import { drawScreen, largeScreens, openPlayer, pick, smallScreens } from "./support/player.mjs"

const browser = await launch(process.env.SITE)
const player = await openPlayer(browser)
after(() => browser.close())

// Nobody here has a rival, so only a press can change a save. `missed` is a save that the tab
// isn't told of, so a press may bring up quite another game.
const scenes = [
  { saved: saveOf(longGame, oneNote) },
  { saved: saveOf(longGame) },
  { saved: saveOf(oneNote, longGame) },
  { saved: saveOf("choppy-p3n4", threeNotes), presses: ["Water: Choppy", "Breezy"] },
  { saved: saveOf(longGame, oneNote), address: linkTo(longGame) },
  { saved: saveOf(longGame, oneNote), presses: ["Look back"] },
  { saved: saveOf(threeNotes, longGame), missed: saveOf(longGame, oneNote) },
]

// Every button that can be pressed and is one of a kind, and one of those that come in sets.
async function drawButtons() {
  const [single, ...sets] = await player.run(() => {
    const sets = [".pad", ".hand button", ".square", ".toolbar button", ".note-list button"]
    return [`button:not(${sets}, [role=menu] *)`, ...sets].map((it) => all(`${it}:enabled`).map(nameOf))
  })
  return [...single, pick(pick(sets.filter((names) => names.length > 0)))]
}

const saved = () => player.run(() => localStorage.game)

for (const [size, screens] of [["large", largeScreens], ["small", smallScreens]]) {
  test(`on a ${size} screen, a second press never changes a game by another button`, async () => {
    const faults = []
    for (const scene of scenes) {
      await player.show(scene, drawScreen(screens))
      for (const name of await drawButtons()) {
        const [screen, share] = [drawScreen(screens), pick([0, 0.5, 1, 1])]
        await player.show(scene, screen)
        if (scene.missed) await player.run((it) => (localStorage.game = JSON.stringify(it)), scene.missed)
        const spot = await player.aimAt(name, share)
        const scrolled = await player.run(() => scrollY)
        const where = JSON.stringify({ screen, share, scene })
        const fault = (what) => faults.push(`${name}, ${what}: ${where}`)
        assert.equal(await player.click(spot), name, `${name} is covered: ${where}`)

        // These two bring the ring and the focus into view. After any other, scrolling is a slip.
        const mayScroll = ["Look back", "Done"].includes(name)
        if (!mayScroll && (await player.run(() => scrollY)) !== scrolled) fault("which scrolled")

        const before = await saved()
        const mustStay = size === "large"
          && ["Undo", "Last game"].includes(name)
          && (await player.run((name) => Boolean(named(name)), name))
        const second = await player.click(spot)
        if (second !== name && (mustStay || (await saved()) !== before)) fault(`then ${second}`)
      }
    }

    assert.deepEqual(faults, [])
  })
}
