// Pieces made of bursts, and a way to hear where the playhead is as each one sounds.
import assert from "node:assert/strict"
import { setTimeout as sleep } from "node:timers/promises"

export const counts = `[...document.querySelectorAll(".tally b")].map(it => it.textContent).join(" ")`

export const burst = (corn, count, second) => ({ corn, count, coolest: 150, hottest: 150, goes_in: 4 * second })

export function hotPan(...batches) {
  const pan = { metal: "copper", batches, flame: { heights: Array(80).fill(100) } }
  return { seconds: 20, pans: [["a", pan]] }
}

export const goldAndRuby = hotPan(burst("gold", 30, 5), burst("ruby", 30, 14))

// This runs in the page before its own script, and taps whatever it connects to the speakers.
function tap() {
  window.heard = []
  const connect = AudioNode.prototype.connect
  AudioNode.prototype.connect = function (target) {
    if (target instanceof AudioDestinationNode) {
      window.audio = this.context
      const ear = connect.call(this, new AnalyserNode(this.context, { fftSize: 16384 }))
      setInterval(() => listen(ear), 20)
    }

    return connect.apply(this, arguments)
  }

  function listen(ear) {
    const samples = new Float32Array(ear.fftSize)
    ear.getFloatTimeDomainData(samples)
    const wasRinging = window.isRinging
    window.isRinging = samples.some(sample => Math.abs(sample) > (wasRinging ? 0.05 : 0.2))
    if (!window.isRinging || wasRinging) return
    window.heard.push(parseFloat(document.querySelector("[role=timer]").textContent))
  }
}

export const listening = `(${tap})()`

// The page tests time the pops exactly. This leaves a second, so that a slow machine can't fail it.
export async function assertHeardAt({ run }, seconds) {
  await sleep(500)
  const heard = await run("heard")
  const isInStep = heard.length == seconds.length && heard.every((at, i) => Math.abs(at - seconds[i]) < 1)
  assert.ok(isInStep, `Bursts that were due at [${seconds}] were heard at [${heard}].`)
}
