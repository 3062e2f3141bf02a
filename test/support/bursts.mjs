// Pieces made of bursts, and a way to hear where the playhead is as each one sounds.
import assert from "node:assert/strict"
import { setTimeout as sleep } from "node:timers/promises"
import { tapSpeakers } from "./speakers.mjs"

export const counts = `[...document.querySelectorAll(".tally b")].map(it => it.textContent).join(" ")`

export const burst = (corn, count, second) => ({ corn, count, coolest: 150, hottest: 150, goes_in: 4 * second })

// A piece with one copper pan. Its flame is out for `after` steps, and then at full for `steps`.
export function copperPiece(batches, { seconds = 20, steps = 4 * seconds, after = 0 } = {}) {
  const flame = { heights: Array(after + steps).fill(0).fill(100, after) }
  return { seconds, pans: [["a", { metal: "copper", batches, flame }]] }
}

export const goldAndRuby = copperPiece([burst("gold", 30, 5), burst("ruby", 30, 14)])

// This runs in the page, and notes the playhead's time as each sound begins.
function noteOnsets(samples) {
  const wasRinging = window.isRinging
  window.isRinging = samples.some(sample => Math.abs(sample) > (wasRinging ? 0.05 : 0.2))
  if (!window.isRinging || wasRinging) return
  window.heard.push(parseFloat(document.querySelector("[role=timer]").textContent))
}

export const listening = tapSpeakers(noteOnsets, { samples: 16384, everyMs: 20, globals: "var heard = []" })

// The page tests time the pops exactly. This leaves a second, so that a slow machine can't fail it.
export async function assertHeardAt({ run }, seconds) {
  await sleep(500)
  const heard = await run("heard")
  const isInStep = heard.length == seconds.length && heard.every((at, i) => Math.abs(at - seconds[i]) < 1)
  assert.ok(isInStep, `Bursts that were due at [${seconds}] were heard at [${heard}].`)
}
