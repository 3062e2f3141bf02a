#!/usr/bin/env node
// Plays the built page in Chromium, in real time, and listens to what reaches the speakers. The page
// tests put a fake in place of state/output.stet, so only this hears the worker and Web Audio.
//
// It checks the order of sounds and silences, and the pitch. It leaves their times to sound.tests,
// so a slow machine can't fail it.
import assert from "node:assert/strict"
import { setTimeout as sleep } from "node:timers/promises"
import { copperPiece } from "./support/bursts.mjs"
import { inChromium, playButton, popped, set } from "./support/chromium.mjs"
import { tapSpeakers } from "./support/speakers.mjs"

// Thirty kernels that all ring at C5, and pop 1.6 s into each loop of ten.
const hertz = 523.25
const batch = {
  corn: "gold", count: 30, chord: "octaves", low_octave: 5, high_octave: 5, coolest: 150, hottest: 150,
}
const piece = copperPiece([batch], { seconds: 10 })

// This runs in the page, and notes whether there's any sound, and the loudest pitch so far.
function noteSound(samples, ear) {
  window.isSounding = samples.some(sample => Math.abs(sample) > 0.001)
  if (window.isSounding) window.soundings += 1

  const spectrum = new Float32Array(ear.frequencyBinCount)
  ear.getFloatFrequencyData(spectrum)
  spectrum.forEach((decibels, bin) => {
    if (decibels <= window.loudest.decibels) return
    window.loudest = { decibels, hertz: (bin * ear.context.sampleRate) / ear.fftSize }
  })
}

const globals = "var isSounding = false, soundings = 0, loudest = { decibels: -Infinity }"

async function playAndListen({ run, until, click, load }) {
  await load(piece, tapSpeakers(noteSound, { samples: 32768, everyMs: 50, globals }))
  await click(playButton)
  for (const loop of ["first", "next"]) {
    await until(`the ${loop} loop's pops`, "isSounding")
    await until(`the ${loop} loop's pops to die away`, "!isSounding")
  }

  const loudest = await run("loudest.hertz")
  assert.ok(Math.abs(loudest - hertz) < 5, `The pops rang at ${loudest} Hz.`)

  const soundings = await run("soundings")
  await click('[aria-label="Mute Pan A"]')
  await until("a new loop", `${popped} == "0"`)
  await until("the muted pops", `${popped} == "30"`)
  await sleep(1500)
  assert.equal(await run("soundings"), soundings, "A muted pan was heard.")

  await click('[aria-label="Mute Pan A"]')

  // What has been heard counts as popped, even if a pause or an edit comes before the next frame.
  // A page test can't try this, since it draws a frame before each step.
  for (const edit of ["", set("Metal", "iron")]) {
    await click('[aria-label="Back to the start"]')
    await until("a new pass", `${popped} == "0"`)
    await run("heldFrames = []")
    await until("the pops to be heard again", "isSounding")
    await run(edit)
    await click(playButton)
    await run("releaseFrames()")
    await until("the pops to die away", "!isSounding")
    assert.equal(await run(popped), "30", "Kernels that were heard don't count as popped.")
    await click(playButton)
  }
}

await inChromium(playAndListen)
console.log("The page was heard at its pitch, in each loop, as it counted, and not while muted.")
