#!/usr/bin/env node
// Plays the built page in a browser whose workers let it down.
import assert from "node:assert/strict"
import { after, test } from "node:test"
import { faults, launchWithFaultyWorkers } from "./support/workers.mjs"

const browser = await launchWithFaultyWorkers(process.env.SITE)
after(() => browser.close())

// This runs in the page. It returns what's said once that has the awaited words.
async function pressAndWait({ button, awaited }) {
  const said = () => all(".commentary [role=status]")[0].textContent
  await press(button)
  await until(`"${awaited}"`, () => said().includes(awaited))
  return said()
}

const searches = {
  "the rival answers": { button: "beat-1", awaited: "Duckling put" },
  "a hint comes": { button: "Hint", awaited: "Loon whispers" },
}

for (const fault of faults) {
  for (const [outcome, search] of Object.entries(searches)) {
    test(`${outcome} though the worker is ${fault}`, async () => {
      const said = await browser.visit(fault, "/", pressAndWait, search)
      assert(said.includes(search.awaited), `the page says: ${said}`)
    })
  }
}
