#!/usr/bin/env node
// Checks that the built page's threads can be seen. A page test can't read a computed style.
import assert from "node:assert/strict"
import { after, test } from "node:test"
import { launch } from "./support/chromium.mjs"
import { linkTo, longGame } from "./support/games.mjs"

const browser = await launch(process.env.SITE)
after(() => browser.close())

// This runs in the page. It gives a thread's width in pixels, and its least contrast with the
// colors of the water that lie under the ring.
async function measure({ selector }) {
  await until("a lit thread", () => all(".lit")[0])
  await sleep(500)
  const colors = (text) => text.match(/rgba?\(.*?\)/g).map((it) => it.match(/[\d.]+/g).map(Number))

  const thread = document.querySelector(selector)
  const style = getComputedStyle(thread)
  const [ink] = colors(style.stroke)
  const alpha = ink[3] ?? 1
  const [, ...waters] = colors(getComputedStyle(document.querySelector(".water")).backgroundImage)
  const over = (water) => water.map((level, i) => level + alpha * (ink[i] - level))
  const scale = style.vectorEffect === "non-scaling-stroke" ? 1 : thread.getScreenCTM().a
  return {
    width: parseFloat(style.strokeWidth) * scale,
    contrast: Math.min(...waters.map((water) => lightness(over(water)) / lightness(water))),
  }
}

test("an unlit thread is plain to see, and a lit one stands out from it", async () => {
  const round = linkTo(longGame)
  const unlit = await browser.visit(round, measure, { selector: ".thread:not(.lit)" })
  const lit = await browser.visit(round, measure, { selector: ".lit" })
  assert(unlit.width >= 1 && unlit.contrast >= 3, JSON.stringify(unlit))
  assert(lit.width >= 2 * unlit.width && lit.contrast >= 2 * unlit.contrast, JSON.stringify(lit))
})
