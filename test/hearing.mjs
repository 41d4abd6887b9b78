#!/usr/bin/env node
// Presses the built page's buttons, and listens to what comes out of its real audio nodes.
import assert from "node:assert/strict"
import { after, test } from "node:test"
import { launch } from "./support/chromium.mjs"
import { record } from "./support/recording.mjs"

const browser = await launch(process.env.SITE)
after(() => browser.close())

const tick = 0.42
const lead = 0.06 // A piece begins this long after the press that starts it.
const audible = 0.01
const silent = 0.0001

// D major, from a table of piano pitches. The third voice sings the low ones.
const hertz = {
  "low do": 146.83, "low re": 164.81, "low mi": 185.0,
  "low fa": 196.0, "low sol": 220.0, "low la": 246.94,
  do: 293.66, re: 329.63, mi: 369.99, fa: 392.0, sol: 440.0, la: 493.88,
}

// The middle of a tick, in a piece that was started at `start`.
function during(ear, ticks, start = 0) {
  const from = start + lead + ticks * tick
  return ear.between(from + 0.06, from + tick - 0.04)
}

function notesIn(sound) {
  return Object.keys(hertz).filter((note) => sound.levelOf(hertz[note]) > audible)
}

// These notes are heard, and no others but their own harmonics.
function assertSings(sound, notes, message) {
  const isHarmonic = (heard) =>
    notes.some((note) => [2, 3].some((times) => Math.abs(hertz[note] * times - hertz[heard]) < 2))
  const heard = notesIn(sound).filter((note) => notes.includes(note) || !isHarmonic(note))
  assert.deepEqual(new Set(heard), new Set(notes), `${message}: heard [${heard}], not [${notes}]`)
}

const forTwo = ["New game", "A friend", "Begin"]

test("each note is sung at its own pitch, to within 15 cents", async () => {
  const notes = ["do", "re", "mi", "fa", "sol", "la"]
  const presses = notes.map((note, second) => [second, `${note} then ${note}: not allowed`])
  const { left } = await record(browser, 6, presses, { isDry: true })
  for (const [second, note] of notes.entries()) {
    const sound = during(left, 0, second)
    assertSings(sound, [note], note)
    for (const cents of [-30, 30]) {
      const off = hertz[note] * 2 ** (cents / 1200)
      assert(sound.levelOf(hertz[note]) > sound.levelOf(off), `${note} is nearer ${off} Hz`)
    }
  }
})

test("a refused clash is heard one note at a time, and then both at once", async () => {
  const presses = [[0, ...forTwo, "Choose mi", "beat-1", "Choose fa"], [1, "beat-13"]]
  const { left } = await record(browser, 4, presses, { isDry: true })
  const heard = [0, 1, 2, 3, 4, 5].map((ticks) => notesIn(during(left, ticks, 1)).join(" and "))
  assert.deepEqual(heard, ["fa", "mi", "mi and fa", "mi and fa", "mi and fa", ""])
})

test("the voices come in on the left, on the right, and an octave lower between them", async () => {
  const presses = [[0, ...forTwo, "Choose sol", "beat-1"], [2, "Listen"]]
  const { left, right } = await record(browser, 6, presses, { isDry: true })
  const leaning = (ticks) => during(left, ticks, 2).peak() / during(right, ticks, 2).peak()
  assert(leaning(0) > 2 && leaning(4) < 0.5 && Math.abs(leaning(8) - 1) < 0.01)
  const lowest = [0, 4, 8].map((ticks) => notesIn(during(left, ticks, 2))[0])
  assert.deepEqual(lowest, ["sol", "sol", "low sol"])
})

// A finished round that has all six notes, and notes on both sides of the loop's end.
const address = "/?round=choppy-c3e2g1i6k3m2n1a4d1l4j5p6b5"
const tune = "fa sol mi do re - do - la sol mi fa re do - la".split(" ")

test("each tick of a finished round has its three voices' notes, and they end with it", async () => {
  const { left, right } = await record(browser, 25, [[0, "Hear it"]], { address, isDry: true })
  const noteAt = (beats) => (0 <= beats && beats < 3 * 16 ? tune[beats % 16] : "-")
  for (let ticks = 0; ticks < 58; ticks++) {
    const notes = [noteAt(ticks), noteAt(ticks - 3), `low ${noteAt(ticks - 8)}`]
    const ears = [during(left, ticks), during(right, ticks)]
    const louderEar = { levelOf: (pitch) => Math.max(...ears.map((ear) => ear.levelOf(pitch))) }
    assertSings(louderEar, notes.filter((note) => !note.endsWith("-")), `tick ${ticks}`)

    // A note that hung over could clash with one of the next tick's.
    const end = lead + (ticks + 1) * tick
    assert(left.between(end - 0.0005, end + 0.0005).peak() < audible, `tick ${ticks} hangs over`)
  }
})

// Chromium takes about this long over a node when its processor is slowed to a phone's speed.
const slowly = { secondsPerNode: 0.001 }

test("a slow device sings a finished round from its first note", async () => {
  const options = { address, isDry: true, ...slowly }
  const { left, readyAt } = await record(browser, 3, [[0, "Hear it"]], options)
  for (const ticks of [0, 1, 2]) {
    assertSings(during(left, ticks, readyAt), [tune[ticks]], `tick ${ticks}`)
  }
})

test("every kind of piece starts with its picture, however long it takes to prepare", async () => {
  const opening = [0, ...forTwo, "Choose mi", "beat-1", "Choose fa", "Listen", "Stop"]
  const inGame = ["Choose la", "beat-2", "beat-13", "do with sol: allowed", "Listen"]
  const pieces = [
    ...inGame.map((name) => ({ presses: [opening, [1, name]] })),
    { presses: [[1, "Choose do"]] },
    { presses: [[1, "Hear it"]], address },
  ]
  for (const { presses, address } of pieces) {
    const options = { address, isDry: true, secondsPerNode: 0.002 }
    const { left, readyAt } = await record(browser, 3, presses, options)
    const start = readyAt + lead
    const [, name] = presses.at(-1)
    assert(left.between(1, start - 0.001).peak() < silent, `"${name}" starts early`)
    assert(left.between(start, start + 0.02).peak() > audible, `"${name}" starts late`)
  }
})

test("a finished round echoes in both ears, dies away, and is never too loud", async () => {
  const { left, right } = await record(browser, 28, [[0, "Hear it"]], { address })
  const end = lead + 56 * tick
  for (const ear of [left, right]) {
    assert(ear.between(end + 0.3, end + 0.8).peak() > audible, "there's no echo")
    assert(ear.between(end + 3, 28).peak() < silent, "the echo goes on")
    assert(ear.peak() < 1, "the sound is clipped")
  }
})

test("one note echoes less than it does in a round", async () => {
  const presses = [[0, ...forTwo, "Choose do"], [2, "beat-1"], [7, "Listen"]]
  const { left } = await record(browser, 9, presses)
  const [alone, inRound] = [0, 7].map((start) => left.between(start + 0.6, start + 1.5).peak())
  assert(Math.abs(alone / inRound - 0.25 / 0.4) < 0.01, `the echoes are ${alone} and ${inRound}`)
})

test("Mute silences the voices and their echo, and Unmute brings them back", async () => {
  const presses = [[0, "Hear it"], [1, "Mute"], [3, "Unmute"]]
  const { left } = await record(browser, 4, presses, { address })
  assert(left.between(0, 1).peak() > audible, "it's silent at first")
  assert(left.between(1.25, 3).peak() < silent, "it's heard while muted")
  assert(left.between(3.25, 4).peak() > audible, "it stays silent")
})

test("Mute works before the first note, and lasts from one piece to the next", async () => {
  const presses = [[0, "Mute", "Choose do"], [1, "Choose mi"], [2, "Unmute", "Choose sol"]]
  const { left } = await record(browser, 3, presses)
  assert.equal(left.between(0, 2).peak(), 0)
  assert(during(left, 0, 2).levelOf(hertz.sol) > audible)
})

test("Stop ends the singing, and a new piece takes the place of the old", async () => {
  const presses = [[0, "Hear it"], [1, "Stop"], [2, "Hear it"], [3, "la then sol: allowed"]]
  const { left } = await record(browser, 5, presses, { address, isDry: true })
  assert(left.between(0.9, 1).peak() > audible && left.between(1.15, 2).peak() < silent)
  assertSings(during(left, 0, 2), ["fa"], "the round's second start")
  const heard = [0, 1, 2].map((ticks) => notesIn(during(left, ticks, 3)).join(" and "))
  assert.deepEqual(heard, ["la", "sol", ""])
})
