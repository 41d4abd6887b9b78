#!/usr/bin/env node
// Plays the built page in a browser whose workers let it down.
import assert from "node:assert/strict"
import { after, test } from "node:test"
import { launch } from "./support/chromium.mjs"

// How the running test's worker fails, and how often the page has asked for its script.
let worker

const browser = await launch(process.env.SITE, (request, response) => {
  if (request.headers["sec-fetch-dest"] !== "worker") return false
  worker.requests++
  if (worker.fault === "missing") response.writeHead(404).end()
  return true
})
after(() => browser.close())

// This runs in the page. It returns what's said once that has the awaited words.
async function pressAndWait({ fault, button, awaited }) {
  if (fault === "unsupported") delete window.Worker

  const said = () => all(".commentary [role=status]")[0].textContent
  await press(button)
  await until(`"${awaited}"`, () => said().includes(awaited))
  return said()
}

const searches = {
  "the rival answers": { button: "beat-1", awaited: "Duckling put" },
  "a hint comes": { button: "Hint", awaited: "Loon whispers" },
}

for (const fault of ["stalled", "missing", "unsupported"]) {
  for (const [outcome, search] of Object.entries(searches)) {
    test(`${outcome} though the worker is ${fault}`, async () => {
      worker = { fault, requests: 0 }
      const said = await browser.visit("/", pressAndWait, { fault, ...search })
      assert(said.includes(search.awaited), `the page says: ${said}`)
      assert.equal(worker.requests > 0, fault !== "unsupported")
    })
  }
}
