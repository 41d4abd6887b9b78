#!/usr/bin/env node
// Shares a round from the built page, in a browser that refuses the clipboard. A page test can't.
import assert from "node:assert/strict"
import { after, test } from "node:test"
import { launch } from "./support/chromium.mjs"
import { linkTo, longGame } from "./support/games.mjs"

const browser = await launch(process.env.SITE)
after(() => browser.close())

// This runs in the page. It presses these buttons, waits for an element that matches `awaited`, and
// returns what's shown.
async function pressAndRead({ presses, awaited }) {
  navigator.clipboard.writeText = () => Promise.reject(new DOMException("", "NotAllowedError"))

  for (const name of presses) {
    await press(name)
    await settle()
  }

  await until(awaited, () => all(awaited)[0])
  return {
    origin: location.origin,
    link: all("dialog[open] input")[0]?.value,
    tune: all(".pad").map((pad) => pad.querySelector(".lantern")?.textContent ?? "-").join(" "),
  }
}

const moves = "mi 1, re 8, sol 5, fa 10, mi 15, la 12, do 14, la 3, mi 9, fa 2, mi 7, re 16"

test("Share shows the round's whole link, and that opens the round", async () => {
  const game = moves.split(", ").flatMap((move) => {
    const [note, beat] = move.split(" ")
    return [`Choose ${note}`, `beat-${beat}`]
  })
  const presses = ["New game", "A friend", "Begin", ...game, "Share"]
  const { origin, link } = await browser.visit("/", pressAndRead, { presses, awaited: "dialog" })
  assert.equal(link, origin + linkTo(longGame))

  const address = link.slice(origin.length)
  const { tune } = await browser.visit(address, pressAndRead, { presses: [], awaited: ".lantern" })
  assert.equal(tune, "mi fa la - sol - mi re mi fa - la - do mi re")
})
