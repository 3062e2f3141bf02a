#!/usr/bin/env node
// Tries the built page against a real browser's clock. In a page test, no timer is ever early, and
// there's a frame before each step.
import assert from "node:assert/strict"
import { setTimeout as sleep } from "node:timers/promises"
import { copperPiece } from "./support/bursts.mjs"
import { inChromium, isPaused, playButton, popped, set, timer } from "./support/chromium.mjs"

// All thirty kernels pop at 1,634 ms.
const batch = { corn: "gold", count: 30, coolest: 150, hottest: 150 }
const piece = copperPiece([batch], { seconds: 90, steps: 8 })

// This runs in the page, and makes each of its longer timers early or late by `timerError`.
function skewTimers() {
  const setTimer = window.setTimeout
  window.timerError = 0
  window.setTimeout = (ring, ms, ...rest) =>
    setTimer(ring, ms >= 200 ? ms + window.timerError : ms, ...rest)
}

// Play only starts over from the very end, so that's where a piece has to stop.
async function stopsAtItsEnd({ run, until, click, load }) {
  await load(piece, `(${skewTimers})()`)
  await click('[aria-label="Loop"]')

  // Left to itself, a timer is a little early about half of the time.
  for (const error of [-150, -20, 300, ...Array(10).fill(0)]) {
    await run(`timerError = ${error}`)
    await run(set("Playhead", 89_700))
    await click(playButton)
    await until("the end", isPaused)
    assert.equal(await run(timer), "90.0 s of", `It stopped short, with a timer ${error} ms off.`)

    await click(playButton)
    await until("it to start over", `parseFloat(${timer}) < 89`)
    await click(playButton)
  }
}

const steel = set("Metal", "steel")
const copper = set("Metal", "copper")
const press = (key, modifiers = {}) => `document.querySelector(".flame svg").dispatchEvent(
  new KeyboardEvent("keydown", ${JSON.stringify({ key, ...modifiers, bubbles: true })}))`
const undo = press("z", { ctrlKey: true })

// Presses at the foot of a lane, and moves back to its start without letting go.
async function strokeIn(lane, { run, command }) {
  const surface = `document.querySelector("${lane} svg")`
  await run(`${surface}.scrollIntoView({ block: "center", behavior: "instant" })`)
  const box = await run(`${surface}.getBoundingClientRect().toJSON()`)
  const mouse = { button: "left", buttons: 1, y: box.bottom - 2 }
  await command("Input.dispatchMouseEvent", { ...mouse, type: "mousePressed", x: box.x + 60 })
  await command("Input.dispatchMouseEvent", { ...mouse, type: "mouseMoved", x: box.x })
}

// Ways to change the piece, with what has to be done first. They all keep kernels from popping.
const edits = {
  "a choice": { edit: steel },
  "a slide": { edit: set("Highest popping temperature", 260, ["input"]) },
  "a stroke of flame": { lane: ".flame" },
  "a stroke of a sketch": { lane: ".cloud" },
  "the keyboard's pen": { edit: press("ArrowRight", { shiftKey: true }) },
  "Undo": { first: [steel, copper], edit: undo },
  "Redo": { first: [steel, undo], edit: press("z", { ctrlKey: true, shiftKey: true }) },
}

// What has popped stays popped, even if the piece changes before a frame has shown it.
async function countsPopsBeforeEachEdit(page) {
  const { run, click, load } = page
  const summary = `document.querySelector(".summary").textContent`
  const untouched = "First pop 1.6 s · peak 30/s · last 1.6 s · all pop"
  for (const [name, { first = [], edit, lane }] of Object.entries(edits)) {
    await load(piece)
    for (const step of [...first, set("Playhead", 1500), "heldFrames = []"]) await run(step)
    assert.equal(await run(summary), untouched)
    await click(playButton)
    await sleep(300)
    await (lane ? strokeIn(lane, page) : run(edit))
    await click(playButton)
    await run("releaseFrames()")
    assert.notEqual(await run(summary), untouched, `Nothing was changed by ${name}.`)
    assert.equal(await run(popped), "30", `Kernels that had popped don't count after ${name}.`)
  }
}

await inChromium(async page => {
  await stopsAtItsEnd(page)
  await countsPopsBeforeEachEdit(page)
})
console.log("The piece stopped at its end, and no edit lost a pop between two frames.")
