#!/usr/bin/env node
// Checks pictures of the built page with forced colors, light and dark. It looks only at how light
// each pixel is, so a difference of hue counts for nothing.
import assert from "node:assert/strict"
import { after, test } from "node:test"
import { launch } from "./support/chromium.mjs"
import { longGame, saveOf, threeNotes } from "./support/games.mjs"
import { openPlayer } from "./support/player.mjs"

const browser = await launch(process.env.SITE)
const player = await openPlayer(browser)
after(() => browser.close())

const refusal = { saved: saveOf(threeNotes), presses: ["Choose re", "beat-13"] }
const newGame = { saved: saveOf(threeNotes), presses: ["New game", "Heron", "Moon", "Choppy"] }
const prompt = { saved: saveOf(threeNotes) }
const hint = { saved: saveOf(threeNotes), presses: ["Hint"], awaited: ".hinted" }
const listening = { saved: saveOf(threeNotes), presses: ["Listen"], awaited: ".playhead" }
const waters = { saved: saveOf(threeNotes), presses: ["Water: Calm"], awaited: ".waters :focus" }
const lookingBack = { saved: saveOf(longGame), presses: ["Look back"] }

// All that the page tells you with a line, a fill or a glow. Each is a scene, the elements, and the
// class or attribute that marks them. Where there's none, it's the elements that have to be seen.
const signs = [
  [prompt, ".beat-number"],
  [prompt, ".thread"],
  [prompt, ".toolbar svg"],
  [prompt, ".toolbar span"],
  [prompt, ".sail"],
  [prompt, ".part text"],
  [prompt, ".part .entry"],
  [prompt, ".part .note"],
  [prompt, ".thread.lit", "lit"],
  [prompt, ".pad.fits", "fits"],
  [prompt, ".hand.up", "up"],
  [prompt, ".hand [aria-pressed=true]", "aria-pressed"],
  [refusal, ".snag"],
  [refusal, ".pad.at-fault", "at-fault"],
  [refusal, ".square.at-fault", "at-fault"],
  [hint, ".pad.hinted", "hinted"],
  [listening, ".playhead"],
  [waters, ".waters .choice"],
  [waters, ".waters small"],
  [lookingBack, ".note-list [aria-current=step]", "aria-current"],
  [lookingBack, ".note-list small"],
]

async function show(scene, theme) {
  const media = { "forced-colors": "active", "prefers-color-scheme": theme }
  await player.show(scene, { width: 1366, height: 768, media })

  // The page's clock is stopped, so that nothing moves between two pictures.
  await player.run(async (awaited) => {
    named("Begin")?.focus()
    await until(awaited, () => all(awaited)[0])
    window.setTimeout = () => 0
    for (let timer = setInterval(() => {}); timer > 0; timer--) clearTimeout(timer)
  }, scene.awaited ?? "main")
}

// Returns the lightness of each pixel of each element that matches, row by row, with a margin of one.
async function photograph(selector) {
  const { data } = await player.send("Page.captureScreenshot", { optimizeForSpeed: true })
  return player.run(async ({ data, selector }) => {
    const picture = await createImageBitmap(new Blob([Uint8Array.from(atob(data), (it) => it.charCodeAt())]))
    const canvas = new OffscreenCanvas(picture.width, picture.height).getContext("2d", { willReadFrequently: true })
    canvas.drawImage(picture, 0, 0)
    return all(selector).map((element) => {
      const { x, y, width, height } = element.getBoundingClientRect()
      const { data } = canvas.getImageData(x - 1, y - 1, Math.ceil(width) + 2, Math.ceil(height) + 2)
      const lights = Array.from({ length: data.length / 4 }, (_, at) => lightness(data.subarray(4 * at, 4 * at + 3)))
      return { name: nameOf(element.control ?? element), width: Math.ceil(width) + 2, lights }
    })
  }, { data, selector })
}

const contrast = (a, b) => Math.max(a / b, b / a)

// Those that have a band of at least three pixels inside their top edge, which stands out from the
// page. An ordinary border is one pixel wide.
async function boldlyEdged(selector, theme) {
  const page = theme === "light" ? 1.05 : 0.05
  const isBold = ({ width, lights }) => [2, 3, 4].every((row) => contrast(lights[row * width + (width >> 1)], page) >= 4.5)
  return (await photograph(selector)).filter(isBold).map(({ name }) => name)
}

// This runs in the page. It takes the sign away, or puts it back.
function toggleSign(mark) {
  for (const element of all("[data-sign]")) {
    if (!mark) element.style.visibility = element.style.visibility ? "" : "hidden"
    else if (!mark.startsWith("aria-")) element.classList.toggle(mark)
    else {
      const value = element.getAttribute(mark)
      element.setAttribute(mark, element.dataset.sign || "false")
      element.dataset.sign = value
    }
  }
}

// A sign is plain if a quarter of the pixels that it changes are changed by 3 to 1. That allows for
// the soft edges of thin lines.
async function isPlain(selector, mark) {
  await player.run((selector) => {
    for (const element of all("[data-sign]")) delete element.dataset.sign
    for (const element of all(selector)) element.dataset.sign = ""
  }, selector)
  const shown = await photograph("[data-sign]")
  await player.run(toggleSign, mark)
  const erased = await photograph("[data-sign]")
  await player.run(toggleSign, mark)
  return shown.length > 0 && shown.every(({ lights }, at) => {
    const changes = lights.map((light, pixel) => contrast(light, erased[at].lights[pixel])).filter((it) => it > 1.02)
    return changes.length > 0 && changes.filter((it) => it >= 3).length >= changes.length / 4
  })
}

for (const theme of ["light", "dark"]) {
  test(`in ${theme} forced colors, every sign on the page is plain to see`, async () => {
    const faint = []
    for (const [scene, rows] of Map.groupBy(signs, ([scene]) => scene)) {
      await show(scene, theme)
      for (const [, selector, mark] of rows) if (!(await isPlain(selector, mark))) faint.push(selector)
    }

    assert.deepEqual(faint, [])
  })

  test(`in ${theme} forced colors, a refusal marks its square of the chart and no other`, async () => {
    await show(refusal, theme)
    assert.deepEqual(await boldlyEdged(".square", theme), ["re with mi: not allowed"])
  })

  test(`in ${theme} forced colors, New game shows its three chosen cards`, async () => {
    await show(newGame, theme)
    assert.deepEqual(await boldlyEdged("dialog label", theme), ["Heron", "Moon", "Choppy"])
  })
}
