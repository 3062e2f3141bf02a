#!/usr/bin/env node
// Has Chromium itself hide and freeze the tab while the built page plays, and then plays on.
import assert from "node:assert/strict"
import { setTimeout as sleep } from "node:timers/promises"
import { assertHeardAt, counts, goldAndRuby, listening } from "./support/bursts.mjs"
import { inChromium, isPaused, playButton, timer } from "./support/chromium.mjs"

async function setVisibility({ command, run, until }, state) {
  if ((await run("document.visibilityState")) == state) return
  const { windowId } = await command("Browser.getWindowForTarget")

  // Chromium now and then shows a tab whose window is still minimized, and only hides it again once
  // that window has been restored.
  for (const windowState of state == "hidden" ? ["normal", "minimized"] : ["normal"]) {
    await command("Browser.setWindowBounds", { windowId, bounds: { windowState } })
  }

  await until(`the tab to be ${state}`, `document.visibilityState == "${state}"`)
}

// Only a hidden tab is ever frozen.
async function freeze(page, seconds) {
  await setVisibility(page, "hidden")
  await page.command("Page.setWebLifecycleState", { state: "frozen" })
  await sleep(1000 * seconds)
  await page.command("Page.setWebLifecycleState", { state: "active" })
  await setVisibility(page, "visible")
}

async function carriesOnFromWhereItFroze(page) {
  const { run, until, click, load } = page
  await load(goldAndRuby, listening)
  await click('[aria-label="Loop"]')
  await click(playButton)
  await until("two seconds", `parseFloat(${timer}) >= 2`)
  await freeze(page, 5)
  await assertHeardAt(page, [])
  assert.ok(await run(isPaused), "It played on through the freeze.")
  assert.match(await run(timer), /^2\./)
  assert.equal(await run(counts), "0 0 0")

  await click(playButton)
  await until("the end", `parseFloat(${timer}) == 20`)
  await assertHeardAt(page, [5, 14])
  assert.equal(await run(counts), "60 0 60")
}

async function pausesAtEachFreeze(page) {
  const { run, until, click, load, network } = page
  const playhead = () => run(`parseFloat(${timer})`)
  await load(goldAndRuby)

  // The sound is slow to load, so the playhead is still waiting for it.
  network.delayMs = 3000
  await click(playButton)
  await freeze(page, 1)
  network.delayMs = 0
  await sleep(3000)
  assert.ok(await run(isPaused), "It played on through a freeze that came before the sound.")
  assert.equal(await playhead(), 0)

  await click(playButton)
  await until("it to set off", `parseFloat(${timer}) > 0`)
  await setVisibility(page, "hidden")
  await sleep(2500)
  assert.ok(!(await run(isPaused)), "It paused in a tab that was only hidden.")
  await freeze(page, 3)
  assert.ok(await run(isPaused), "It played on through a freeze that came after a while hidden.")
  const at = await playhead()
  assert.ok(2.5 <= at && at < 5, `It was frozen at about 2.5 s, but paused at ${at} s.`)
}

await inChromium(async page => {
  await pausesAtEachFreeze(page)
  await carriesOnFromWhereItFroze(page)
})
console.log("The piece paused wherever its tab was frozen, and carried on with its sound in step.")
