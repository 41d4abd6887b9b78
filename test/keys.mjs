#!/usr/bin/env node
// Checks which keys the built page takes for itself, and which it leaves to the browser.
import assert from "node:assert/strict"
import { after, test } from "node:test"
import { launch } from "./support/chromium.mjs"

const browser = await launch(process.env.SITE)
after(() => browser.close())

// This runs in the page. It presses each key on beat 5, and returns those that moved the focus,
// and those that were kept from the browser.
async function pressEach({ keys, held }) {
  const lily = await until("the ring", () => named("beat-5"))
  const [moved, taken] = [[], []]
  for (const key of keys) {
    lily.focus()
    const event = new KeyboardEvent("keydown", { key, bubbles: true, cancelable: true, ...held })
    lily.dispatchEvent(event)
    await sleep(10)
    if (document.activeElement !== lily) moved.push(key)
    if (event.defaultPrevented) taken.push(key)
  }
  return { moved, taken }
}

const steps = ["ArrowLeft", "ArrowRight", "Home", "End"]
const shortcuts = [..."123lhum"]
const keys = [...steps, ...shortcuts, "ArrowUp", "ArrowDown", "PageUp", "PageDown", "r", "Escape"]

test("the page takes its own keys when they're pressed alone", async () => {
  const found = await browser.visit("/", pressEach, { keys, held: {} })
  assert.deepEqual(found, { moved: steps, taken: [...steps, ...shortcuts] })
})

for (const modifier of ["altKey", "ctrlKey", "metaKey"]) {
  test(`every key with ${modifier} is left to the browser`, async () => {
    for (const shiftKey of [false, true]) {
      const found = await browser.visit("/", pressEach, { keys, held: { [modifier]: true, shiftKey } })
      assert.deepEqual(found, { moved: [], taken: [] })
    }
  })
}
