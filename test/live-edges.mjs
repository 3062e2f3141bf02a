#!/usr/bin/env node
// Listens to the built page for the pops at the very start and end of playing.
import assert from "node:assert/strict"
import { setTimeout as sleep } from "node:timers/promises"
import { assertHeardAt, burst, copperPiece, counts, listening } from "./support/bursts.mjs"
import { inChromium, isPaused, playButton, set, timer } from "./support/chromium.mjs"

async function hearsTheFirstPops(page, from, delayMs) {
  const { run, until, click, load, network } = page
  await load(copperPiece([burst("gold", 12, 15)]), listening)
  await run(set("Playhead", from))
  network.delayMs = delayMs
  await click(playButton)
  await until("the burst to pass", `parseFloat(${timer}) >= 16`)
  await assertHeardAt(page, [15])
  assert.equal(await run(counts), "12 0 12")
  network.delayMs = 0
}

// All thirty kernels pop at 9,999 ms.
const batch = { corn: "gold", count: 30, coolest: 142, hottest: 142 }
const lastMoment = copperPiece([batch], { seconds: 10, steps: 6, after: 34 })

async function hearsTheLastPops({ run, until, click, load }, isLooping, passes) {
  await load(lastMoment, listening)
  if (!isLooping) await click('[aria-label="Loop"]')
  for (let pass = 1; pass <= passes; pass++) {
    await run(set("Playhead", 9300))
    if (await run(isPaused)) await click(playButton)
    await until("the end", isLooping ? `parseFloat(${timer}) < 9` : isPaused)
    await sleep(700)
    await until("the pops to die away", "!isRinging")
    assert.equal(await run("heard.length"), pass, `The last pops weren't heard once in pass ${pass}.`)
  }
}

await inChromium(async page => {
  await hearsTheFirstPops(page, 15_000, 0)
  await hearsTheFirstPops(page, 14_700, 300)
  await hearsTheLastPops(page, false, 12)
  await hearsTheLastPops(page, true, 4)
})
console.log("The first and last pops were heard, once in each pass.")
