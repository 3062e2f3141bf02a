#!/usr/bin/env node
// Leaves the built page while it plays, or has Chromium stop its sound, and then plays on.
import assert from "node:assert/strict"
import { setTimeout as sleep } from "node:timers/promises"
import { assertHeardAt, burst, copperPiece, counts, listening } from "./support/bursts.mjs"
import { inChromium, isPaused, playButton, timer } from "./support/chromium.mjs"

async function leaveAndGoBack({ command, run, until, url }) {
  await command("Page.navigate", { url: `${url}icon.svg` })
  await sleep(5000)
  await run("history.back()")
  await until("the page that the browser kept", "window.heard !== undefined")
}

async function suspendTheSound({ run }) {
  await run("audio.suspend()")
  await sleep(3000)
  await run("audio.resume()")
}

async function carriesOnInStep(page, interrupt) {
  const { run, until, click, load } = page
  await load(copperPiece([burst("gold", 30, 10), burst("ruby", 30, 18)]), listening)
  await click('[aria-label="Loop"]')
  await click(playButton)
  await until("two seconds", `parseFloat(${timer}) >= 2`)
  await interrupt(page)
  await sleep(300)
  assert.ok(await run(isPaused), `It played on through ${interrupt.name}.`)
  assert.match(await run(timer), /^2\./)

  await click(playButton)
  await until("the end", `parseFloat(${timer}) == 20`)
  await assertHeardAt(page, [10, 18])
  assert.equal(await run(counts), "60 0 60")
}

await inChromium(async page => {
  await carriesOnInStep(page, leaveAndGoBack)
  await carriesOnInStep(page, suspendTheSound)
})
console.log("The piece paused at each interruption, and carried on with its sound in step.")
