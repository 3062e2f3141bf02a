#!/usr/bin/env node
// Stops Chromium while the built page plays, and listens to what follows. It takes three minutes:
//
//     stet build && SITE=site/tmp/site slow/long-stalls.mjs
import assert from "node:assert/strict"
import { setTimeout as sleep } from "node:timers/promises"
import { assertHeardAt, goldAndRuby, listening } from "../test/support/bursts.mjs"
import { inChromium, isPaused, playButton, timer } from "../test/support/chromium.mjs"
import { tapSpeakers } from "../test/support/speakers.mjs"

// Matinee's loudest twentieth of a second is at -13.5 dB when nothing disturbs it.
const ceiling = -13.5 + 5

// This runs in the page, and notes the loudest level so far.
function noteLevel(samples) {
  const power = samples.reduce((sum, sample) => sum + sample * sample, 0) / samples.length
  window.loudest = Math.max(window.loudest, 10 * Math.log10(power))
}

const metering = tapSpeakers(noteLevel, { samples: 2048, everyMs: 10, globals: "var loudest = -Infinity" })

async function loudestAfter({ run, until, click, stall, load }, seconds, from) {
  await load(undefined, metering)
  await click(playButton)
  await until("the time to stall", `parseFloat(${timer}) >= ${from}`)
  await run("loudest = -Infinity")
  await stall(seconds)
  await sleep(1500)
  assert.ok(!(await run(isPaused)), "The stall paused it.")
  const loudest = await run("loudest")
  console.log(`After ${seconds} s from ${from} s, the loudest was ${loudest.toFixed(1)} dB.`)
  return loudest
}

async function endsInNoBang(page) {
  const levels = []
  for (const [seconds, from] of [[15, 2], [3, 5], [0.7, 5], [40, 2]]) {
    levels.push(await loudestAfter(page, seconds, from))
  }

  assert.ok(Math.max(...levels) <= ceiling, `A stall ended in a bang of over ${ceiling} dB.`)
}

async function hearsSkippedPopsInTheNextPass(page) {
  const { until, click, stall, load } = page
  await load(goldAndRuby, listening)
  await click(playButton)
  await until("two seconds", `parseFloat(${timer}) >= 2`)
  await stall(6)
  await until("the first pass's last pops", `parseFloat(${timer}) >= 15`)
  await until("the second pass", `parseFloat(${timer}) < 15`)
  await until("its last pops", `parseFloat(${timer}) >= 15`)
  await assertHeardAt(page, [14, 5, 14])
}

await inChromium(async page => {
  await endsInNoBang(page)
  await hearsSkippedPopsInTheNextPass(page)
})
console.log("No stall ended in a bang, and the pops that one skipped were heard in the next pass.")
