#!/usr/bin/env node
// Tries the built page against a real browser's clock. In a page test, no timer is ever early, and
// there's a frame before each step.
import assert from "node:assert/strict"
import { setTimeout as sleep } from "node:timers/promises"
import { inChromium, popped } from "./support/chromium.mjs"

// All thirty kernels pop at 1,634 ms.
const batch = { corn: "gold", count: 30, coolest: 150, hottest: 150 }
const pan = { metal: "copper", batches: [batch], flame: { heights: Array(8).fill(100) } }
const piece = { seconds: 90, pans: [["a", pan]] }

const playButton = ".transport .primary"
const isPaused = `document.querySelector("${playButton}").textContent == "Play"`
const timer = `document.querySelector("[role=timer]").textContent`

// An expression that changes a control. With only "input", it's a slide that's still under way.
const set = (label, value, events = ["input", "change"]) => `{
  const control = document.querySelector('[aria-label="${label}"]')
  control.value = "${value}"
  for (const type of ${JSON.stringify(events)}) control.dispatchEvent(new Event(type, { bubbles: true }))
}`

// This runs in the page, and makes each of its longer timers early or late by `timerError`.
function skewTimers() {
  const setTimer = window.setTimeout
  window.timerError = 0
  window.setTimeout = (ring, ms, ...rest) =>
    setTimer(ring, ms >= 200 ? ms + window.timerError : ms, ...rest)
}

// Play only starts over from the very end, so that's where a piece has to stop.
async function stopsAtItsEnd({ run, until, click, load }) {
  await load(piece, `(${skewTimers})()`)
  await click('[aria-label="Loop"]')

  // Left to itself, a timer is a little early about half of the time.
  for (const error of [-150, -20, 300, ...Array(10).fill(0)]) {
    await run(`timerError = ${error}`)
    await run(set("Playhead", 89_700))
    await click(playButton)
    await until("the end", isPaused)
    assert.equal(await run(timer), "90.0 s of", `It stopped short, with a timer ${error} ms off.`)

    await click(playButton)
    await until("it to start over", `parseFloat(${timer}) < 89`)
    await click(playButton)
  }
}

async function countsPopsBeforeASlide({ run, click, load }) {
  await load(piece)
  await run(set("Playhead", 1500))
  await run("heldFrames = []")
  await click(playButton)
  await sleep(300)
  await run(set("Highest popping temperature", 260, ["input"]))
  await click(playButton)
  await run("releaseFrames()")
  assert.equal(await run(popped), "30", "Kernels that had popped don't count after a slide.")
}

await inChromium(async page => {
  await stopsAtItsEnd(page)
  await countsPopsBeforeASlide(page)
})
console.log("The piece stopped at its end, and no edit lost a pop between two frames.")
