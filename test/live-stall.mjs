#!/usr/bin/env node
// Stops Chromium while the built page plays, which a page test can't do to the page itself.
// slow/long-stalls.mjs tries the stalls that take longer.
import assert from "node:assert/strict"
import { assertHeardAt, counts, goldAndRuby, listening } from "./support/bursts.mjs"
import { inChromium, isPaused, playButton, timer } from "./support/chromium.mjs"

await inChromium(async page => {
  const { run, until, click, stall, load } = page
  await load(goldAndRuby, listening)
  await click('[aria-label="Loop"]')
  await click(playButton)
  await until("two seconds", `parseFloat(${timer}) >= 2`)
  await stall(6)
  await until("the playhead to catch up", `parseFloat(${timer}) >= 8`)
  assert.ok(!(await run(isPaused)), "The stall paused it.")
  assert.equal(await run(counts), "30 0 30")

  await until("the end", isPaused)
  await assertHeardAt(page, [14])
  assert.equal(await run(counts), "60 0 60")
})
console.log("The pops that a stall missed were counted but not heard, and the piece played on in step.")
