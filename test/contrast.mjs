#!/usr/bin/env node
// Checks pictures of the built page with forced colors, light and dark. It looks only at how light
// each pixel is, so a difference of hue counts for nothing.
import assert from "node:assert/strict"
import { after, test } from "node:test"
import { launch } from "./support/chromium.mjs"
import { openPlayer, saveOf, threeNotes } from "./support/player.mjs"

const browser = await launch(process.env.SITE)
const player = await openPlayer(browser)
after(() => browser.close())

const refusal = { saved: saveOf(threeNotes), presses: ["Choose re", "beat-13"] }
const newGame = { saved: saveOf(threeNotes), presses: ["New game", "Heron", "Moon", "Choppy"] }

async function show(scene, theme) {
  const media = { "forced-colors": "active", "prefers-color-scheme": theme }
  await player.show(scene, { width: 1366, height: 768, media })
  await player.run(async () => {
    named("Begin")?.focus()
    while (all(".boat:not(.moored), .ripple")[0]) await settle()
  })
}

// Returns the lightness of each pixel of each element that matches, row by row.
async function photograph(selector) {
  const { data } = await player.send("Page.captureScreenshot", { optimizeForSpeed: true })
  return player.run(async ({ data, selector }) => {
    const picture = await createImageBitmap(new Blob([Uint8Array.from(atob(data), (it) => it.charCodeAt())]))
    const canvas = new OffscreenCanvas(picture.width, picture.height).getContext("2d", { willReadFrequently: true })
    canvas.drawImage(picture, 0, 0)
    const linear = (level) => ((level / 255 + 0.055) / 1.055) ** 2.4
    return all(selector).map((element) => {
      const { x, y, width, height } = element.getBoundingClientRect()
      const { data } = canvas.getImageData(x, y, Math.ceil(width), Math.ceil(height))
      const lights = Array.from({ length: data.length / 4 }, (_, at) => {
        const [r, g, b] = data.subarray(4 * at, 4 * at + 3)
        return 0.2126 * linear(r) + 0.7152 * linear(g) + 0.0722 * linear(b) + 0.05
      })
      return { name: nameOf(element.control ?? element), width: Math.ceil(width), lights }
    })
  }, { data, selector })
}

const contrast = (a, b) => Math.max(a / b, b / a)

// Those that have a band of at least three pixels inside their top edge, which stands out from the
// page. An ordinary border is one pixel wide.
async function boldlyEdged(selector, theme) {
  const page = theme === "light" ? 1.05 : 0.05
  const isBold = ({ width, lights }) => [1, 2, 3].every((row) => contrast(lights[row * width + (width >> 1)], page) >= 4.5)
  return (await photograph(selector)).filter(isBold).map(({ name }) => name)
}

for (const theme of ["light", "dark"]) {
  test(`in ${theme} forced colors, a refusal marks its square of the chart and no other`, async () => {
    await show(refusal, theme)
    assert.deepEqual(await boldlyEdged(".square", theme), ["re with mi: not allowed"])
  })

  test(`in ${theme} forced colors, New game shows its three chosen cards`, async () => {
    await show(newGame, theme)
    assert.deepEqual(await boldlyEdged("dialog label", theme), ["Heron", "Moon", "Choppy"])
  })
}
