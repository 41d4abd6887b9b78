#!/usr/bin/env node
// Plays the built page in a browser whose workers let it down.
import assert from "node:assert/strict"
import { after, test } from "node:test"
import { launch } from "./support/chromium.mjs"

let workerRequests = 0

const browser = await launch(process.env.SITE, (request) => {
  if (request.headers["sec-fetch-dest"] !== "worker") return false
  workerRequests++
  return true
})
after(() => browser.close())

// This runs in the page. It returns what's said once that has the awaited words, or after 20 s.
async function pressAndWait({ button, awaited }) {
  async function until(isReady) {
    for (let tries = 0; tries < 400 && !isReady(); tries++) {
      await new Promise((resolve) => setTimeout(resolve, 50))
    }
  }

  const said = () => document.querySelector(".commentary [role=status]")?.textContent
  await until(said)
  document.querySelector(button).click()
  await until(() => said().includes(awaited))
  return said()
}

test("the rival answers though its worker's script never arrives", async () => {
  const plan = { button: "#beat-1", awaited: "Duckling put" }
  assert.match(await browser.visit("/", pressAndWait, plan), /Your turn.*Duckling put/)
  assert(workerRequests > 0, "the page asked for no worker")
})
