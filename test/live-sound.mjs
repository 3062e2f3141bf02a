#!/usr/bin/env node
// Plays the built page in Chromium, in real time, and listens to what reaches the speakers. The page
// tests put a fake in place of state/output.stet, so only this hears the worker and Web Audio.
//
// It checks the order of sounds and silences, and the pitch. It leaves their times to sound.tests,
// so a slow machine can't fail it.
import assert from "node:assert/strict"
import { spawn } from "node:child_process"
import { once } from "node:events"
import { mkdtempSync, readFileSync } from "node:fs"
import { rm } from "node:fs/promises"
import { createServer } from "node:http"
import { tmpdir } from "node:os"
import { extname, join } from "node:path"
import { setTimeout as sleep } from "node:timers/promises"

const patienceMs = 60_000

// Thirty kernels that all ring at C5, and pop 1.6 s into each loop of ten.
const hertz = 523.25
const batch = {
  corn: "gold", count: 30, chord: "octaves", low_octave: 5, high_octave: 5, coolest: 150, hottest: 150,
}
const pan = { metal: "copper", batches: [batch], flame: { heights: Array(40).fill(100) } }
const piece = { seconds: 10, pans: [["a", pan]] }

// This runs in the page before its own script, and taps whatever it connects to the speakers.
function tap(saved) {
  localStorage.setItem("piece", saved)
  window.isSounding = false
  window.loudest = { decibels: -Infinity }
  window.soundings = 0

  // While `heldFrames` is a list, the page gets no frames, as if the next one were slow to come.
  const requestFrame = window.requestAnimationFrame
  window.heldFrames = null
  window.requestAnimationFrame = draw =>
    requestFrame(time => (window.heldFrames ? window.heldFrames.push(draw) : draw(time)))
  window.releaseFrames = () => {
    for (const draw of window.heldFrames) requestFrame(draw)
    window.heldFrames = null
  }

  const connect = AudioNode.prototype.connect
  AudioNode.prototype.connect = function (target) {
    if (target instanceof AudioDestinationNode) {
      const ear = new AnalyserNode(this.context, { fftSize: 32768, smoothingTimeConstant: 0 })
      connect.call(this, ear)
      setInterval(() => listen(ear), 50)
    }

    return connect.apply(this, arguments)
  }

  function listen(ear) {
    const samples = new Float32Array(ear.fftSize)
    ear.getFloatTimeDomainData(samples)
    window.isSounding = samples.some(sample => Math.abs(sample) > 0.001)
    if (window.isSounding) window.soundings += 1

    const spectrum = new Float32Array(ear.frequencyBinCount)
    ear.getFloatFrequencyData(spectrum)
    spectrum.forEach((decibels, bin) => {
      if (decibels <= window.loudest.decibels) return
      window.loudest = { decibels, hertz: (bin * ear.context.sampleRate) / ear.fftSize }
    })
  }
}

async function serve(folder) {
  const types = { ".html": "text/html", ".js": "text/javascript", ".css": "text/css" }
  const server = createServer((request, response) => {
    const path = new URL(request.url, "http://127.0.0.1").pathname.replace(/\/$/, "/index.html")
    try {
      const body = readFileSync(join(folder, path))
      response.writeHead(200, { "content-type": types[extname(path)] ?? "text/plain" }).end(body)
    } catch {
      response.writeHead(404).end()
    }
  })

  await once(server.listen(0, "127.0.0.1"), "listening")
  return server
}

// Returns a function that sends one command of Chromium's DevTools protocol, and awaits its result.
function connectTo(chromium) {
  const [commands, replies] = chromium.stdio.slice(3)
  const waiting = new Map()
  let unread = "", lastId = 0
  replies.setEncoding("utf8").on("data", text => {
    const messages = (unread + text).split("\0")
    unread = messages.pop()
    for (const message of messages.map(it => JSON.parse(it))) waiting.get(message.id)?.(message)
  })

  return async (method, params, sessionId) => {
    const id = ++lastId
    commands.write(JSON.stringify({ id, method, params, sessionId }) + "\0")
    const reply = await new Promise(resolve => waiting.set(id, resolve))
    assert.equal(reply.error, undefined)
    return reply.result
  }
}

async function playAndListen(send, url) {
  const { targetId } = await send("Target.createTarget", { url: "about:blank" })
  const { sessionId } = await send("Target.attachToTarget", { targetId, flatten: true })
  const command = (method, params) => send(method, params, sessionId)

  async function run(expression, userGesture = false) {
    const reply = await command("Runtime.evaluate", { expression, userGesture, returnByValue: true })
    assert.equal(reply.exceptionDetails, undefined)
    return reply.result.value
  }

  async function until(what, expression) {
    const deadline = Date.now() + patienceMs
    while (!(await run(expression))) {
      assert.ok(Date.now() < deadline, `Gave up waiting for ${what}.`)
      await sleep(50)
    }
  }

  const click = selector => run(`document.querySelector('${selector}').click()`, true)
  const popped = `document.querySelector(".tally b")?.textContent`

  await command("Page.enable")
  await command("Page.addScriptToEvaluateOnNewDocument", {
    source: `(${tap})(${JSON.stringify(JSON.stringify(piece))})`,
  })
  await command("Page.navigate", { url })
  await until("the page", `${popped} == "0"`)

  await click(".transport .primary")
  for (const loop of ["first", "next"]) {
    await until(`the ${loop} loop's pops`, "isSounding")
    await until(`the ${loop} loop's pops to die away`, "!isSounding")
  }

  const loudest = await run("loudest.hertz")
  assert.ok(Math.abs(loudest - hertz) < 5, `The pops rang at ${loudest} Hz.`)

  const soundings = await run("soundings")
  await click('[aria-label="Mute Pan A"]')
  await until("a new loop", `${popped} == "0"`)
  await until("the muted pops", `${popped} == "30"`)
  await sleep(1500)
  assert.equal(await run("soundings"), soundings, "A muted pan was heard.")

  await click('[aria-label="Mute Pan A"]')

  // What has been heard counts as popped, even if a pause or an edit comes before the next frame.
  // A page test can't try this, since it draws a frame before each step.
  const chooseIron = `
    var metal = document.querySelector('[aria-label="Metal"]')
    metal.value = "iron"
    for (const type of ["input", "change"]) metal.dispatchEvent(new Event(type, { bubbles: true }))`
  for (const edit of ["", chooseIron]) {
    await click('[aria-label="Back to the start"]')
    await until("a new pass", `${popped} == "0"`)
    await run("heldFrames = []")
    await until("the pops to be heard again", "isSounding")
    await run(edit)
    await click(".transport .primary")
    await run("releaseFrames()")
    await until("the pops to die away", "!isSounding")
    assert.equal(await run(popped), "30", "Kernels that were heard don't count as popped.")
    await click(".transport .primary")
  }
}

const server = await serve(process.env.SITE)
const profile = mkdtempSync(join(tmpdir(), "live-sound-"))
const flags = ["--headless", "--remote-debugging-pipe", "--mute-audio", `--user-data-dir=${profile}`]

// Chromium can't have its own sandbox as root. It opens only the page that was just built.
if (process.getuid?.() === 0) flags.push("--no-sandbox")

const chromium = spawn(process.env.CHROME_PATH ?? "chromium", flags, {
  stdio: ["ignore", "ignore", "ignore", "pipe", "pipe"],
})
const closed = once(chromium, "close")
try {
  await Promise.race([
    playAndListen(connectTo(chromium), `http://127.0.0.1:${server.address().port}/`),
    closed.then(() => assert.fail("Chromium stopped.")),
  ])
  console.log("The page was heard at its pitch, in each loop, as it counted, and not while muted.")
} finally {
  chromium.kill()
  await closed
  server.close()

  // Chromium's helpers may still be writing there for a moment, which is no fault of the page's.
  await sleep(500)
  await rm(profile, { recursive: true, maxRetries: 10 }).catch(error => console.warn(`${error}`))
}
