#!/usr/bin/env node
// Times Look back in the built page, with a worker and without one.
import assert from "node:assert/strict"
import { after, test } from "node:test"
import { faults, launchWithFaultyWorkers } from "./support/workers.mjs"

const browser = await launchWithFaultyWorkers(process.env.SITE)
after(() => browser.close())

// This runs in the page. It opens Look back, chooses the second note a moment later, and returns
// what was shown then and at the end.
async function lookBack() {
  const shown = () => ({
    heading: all(".stepper h2")[0].textContent,
    notes: all(".lantern").length,
    marked: all(".marked").length,
  })

  await settle()
  const began = performance.now()
  await press("Look back")
  await sleep(30)
  all(".note-list button")[1].click()
  await sleep(0)
  const meanwhile = shown()
  await until("a verdict", () => shown().heading !== meanwhile.heading)
  return { meanwhile, atLast: shown(), seconds: (performance.now() - began) / 1000 }
}

// No search is longer than that of Calm after a first note of sol.
const slowest = "/?round=calm-d5m4f3g4n5h2p5i4b1k2j3e4"

for (const state of ["working", ...faults]) {
  test(`it takes a press, and is done in ten seconds, if the worker is ${state}`, async (t) => {
    const { meanwhile, atLast, seconds } = await browser.visit(state, slowest, lookBack)
    t.diagnostic(`${seconds.toFixed(2)} s`)
    assert.deepEqual(meanwhile, { heading: "Working it out…", notes: 1, marked: 0 })
    assert.deepEqual(atLast, { heading: "Moon can force a win", notes: 1, marked: 6 })
    assert(seconds < 10, `it took ${seconds} s`)
  })
}
