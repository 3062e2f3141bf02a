// Opens the built page in Chromium, for the scripts in the folder above.
import assert from "node:assert/strict"
import { spawn } from "node:child_process"
import { once } from "node:events"
import { mkdtempSync, readFileSync } from "node:fs"
import { rm } from "node:fs/promises"
import { createServer } from "node:http"
import { tmpdir } from "node:os"
import { extname, join } from "node:path"
import { setTimeout as sleep } from "node:timers/promises"

const patienceMs = 60_000

// An expression for the first pan's count of popped kernels.
export const popped = `document.querySelector(".tally b")?.textContent`

export const playButton = ".transport .primary"
export const isPaused = `document.querySelector("${playButton}").textContent == "Play"`
export const timer = `document.querySelector("[role=timer]").textContent`

// An expression that changes a control. With only "input", it's a slide that's still under way.
export const set = (label, value, events = ["input", "change"]) => `{
  const control = document.querySelector('[aria-label="${label}"]')
  control.value = "${value}"
  for (const type of ${JSON.stringify(events)}) control.dispatchEvent(new Event(type, { bubbles: true }))
}`

// This runs in the page before its own script.
function prepare(saved) {
  localStorage.clear()
  if (saved) localStorage.setItem("piece", saved)

  // While `heldFrames` is a list, the page gets no frames, as if the next one were slow to come.
  const requestFrame = window.requestAnimationFrame
  window.heldFrames = null
  window.requestAnimationFrame = draw =>
    requestFrame(time => (window.heldFrames ? window.heldFrames.push(draw) : draw(time)))
  window.releaseFrames = () => {
    for (const draw of window.heldFrames) requestFrame(draw)
    window.heldFrames = null
  }
}

async function serve(folder, network) {
  const types = { ".html": "text/html", ".js": "text/javascript", ".css": "text/css" }
  const server = createServer(async (request, response) => {
    await sleep(network.delayMs)
    const path = new URL(request.url, "http://127.0.0.1").pathname.replace(/\/$/, "/index.html")
    try {
      const body = readFileSync(join(folder, path))
      response.writeHead(200, { "content-type": types[extname(path)] ?? "text/plain" }).end(body)
    } catch {
      response.writeHead(404).end()
    }
  })

  await once(server.listen(0, "127.0.0.1"), "listening")
  return server
}

// Returns a function that sends one command of Chromium's DevTools protocol, and awaits its result.
function connectTo(chromium) {
  const [commands, replies] = chromium.stdio.slice(3)
  const waiting = new Map()
  let unread = "", lastId = 0
  replies.setEncoding("utf8").on("data", text => {
    const messages = (unread + text).split("\0")
    unread = messages.pop()
    for (const message of messages.map(it => JSON.parse(it))) waiting.get(message.id)?.(message)
  })

  return async (method, params, sessionId) => {
    const id = ++lastId
    commands.write(JSON.stringify({ id, method, params, sessionId }) + "\0")
    const reply = await new Promise(resolve => waiting.set(id, resolve))
    assert.equal(reply.error, undefined)
    return reply.result
  }
}

// Returns false if the process has ended, as Chromium's helpers may at any time.
function signal(id, name) {
  try {
    return process.kill(id, name)
  } catch (error) {
    assert.equal(error.code, "ESRCH")
    return false
  }
}

async function openTab(send, url) {
  const { targetId } = await send("Target.createTarget", { url: "about:blank" })
  const { sessionId } = await send("Target.attachToTarget", { targetId, flatten: true })
  const command = (method, params) => send(method, params, sessionId)

  async function run(expression, userGesture = false) {
    const reply = await command("Runtime.evaluate", { expression, userGesture, returnByValue: true })
    assert.equal(reply.exceptionDetails, undefined)
    return reply.result.value
  }

  async function until(what, expression) {
    const deadline = Date.now() + patienceMs
    while (!(await run(expression))) {
      assert.ok(Date.now() < deadline, `Gave up waiting for ${what}.`)
      await sleep(50)
    }
  }

  const click = selector => run(`document.querySelector('${selector}').click()`, true)

  // Stops the whole browser for a while, as a computer that hangs or sleeps does.
  async function stall(seconds) {
    const { processInfo } = await send("SystemInfo.getProcessInfo")
    const running = processInfo.map(it => it.id).filter(id => signal(id, "SIGSTOP"))
    await sleep(1000 * seconds)
    for (const id of running) signal(id, "SIGCONT")
  }

  // Loads the page afresh on this piece, or else on Matinee. `script` runs before the page's own.
  async function load(piece, script = "") {
    const { identifier } = await command("Page.addScriptToEvaluateOnNewDocument", {
      source: `(${prepare})(${JSON.stringify(JSON.stringify(piece))}); ${script}`,
    })
    await command("Page.navigate", { url })
    await until("the page", `${popped} == "0"`)
    await command("Page.removeScriptToEvaluateOnNewDocument", { identifier })
  }

  await command("Page.enable")
  return { command, run, until, click, stall, load }
}

export async function inChromium(tryPage) {
  const network = { delayMs: 0 }
  const server = await serve(process.env.SITE, network)
  const url = `http://127.0.0.1:${server.address().port}/`
  const profile = mkdtempSync(join(tmpdir(), "popcorn-"))
  const flags = ["--headless", "--remote-debugging-pipe", "--mute-audio", `--user-data-dir=${profile}`]

  // Chromium can't have its own sandbox as root. It opens only the page that was just built.
  if (process.getuid?.() === 0) flags.push("--no-sandbox")

  const chromium = spawn(process.env.CHROME_PATH ?? "chromium", flags, {
    stdio: ["ignore", "ignore", "ignore", "pipe", "pipe"],
  })
  const closed = once(chromium, "close")
  try {
    await Promise.race([
      openTab(connectTo(chromium), url).then(page => tryPage({ ...page, url, network })),
      closed.then(() => assert.fail("Chromium stopped.")),
    ])
  } finally {
    chromium.kill()
    await closed
    server.close()

    // Chromium's helpers may still be writing there for a moment, which is no fault of the page's.
    await sleep(500)
    await rm(profile, { recursive: true, maxRetries: 10 }).catch(error => console.warn(`${error}`))
  }
}
