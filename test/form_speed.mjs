#!/usr/bin/env node
// Times the editors' forms on the built page, in Chromium, with 10,000 parts and 100 machines. This is a
// script since a test's clock is simulated.
import { spawn } from "node:child_process"
import { once } from "node:events"
import fs from "node:fs"
import http from "node:http"
import os from "node:os"
import path from "node:path"

const { SITE, CHROME_PATH = "chromium" } = process.env
const keys = "Fit it with the arrow toward the engine, and torque to 9 Nm."

// Each of the first 5,000 parts is replaced one way by the one 5,000 on.
function largeCatalog() {
  const catalog = { parts: {}, models: {}, links: [] }
  for (let at = 0; at < 10_000; at++) {
    catalog.parts[`P${at}`] = { name: `Part ${at}`, cents: 100, is_on_sale: at >= 5000 }
    const replacement = { one_way: `P${at + 5000}` }
    if (at < 5000) catalog.links.push({ id: at, original: `P${at}`, replacement })
  }

  for (let at = 0; at < 100; at++) {
    const manual = Array.from({ length: 400 }, (_, place) => `P${(at * 50 + place) % 5000}`)
    catalog.models[`M${at}`] = { name: "Mower", manual }
  }

  return catalog
}

const types = { ".js": "text/javascript", ".css": "text/css", ".html": "text/html" }
const server = http.createServer((request, response) => {
  const { pathname } = new URL(request.url, "http://site")
  const file = path.join(SITE, path.extname(pathname) ? pathname : "index.html")
  if (!fs.existsSync(file)) return response.writeHead(404).end()
  response.setHeader("content-type", types[path.extname(file)] ?? "application/octet-stream")
  response.end(fs.readFileSync(file))
})
await once(server.listen(0, "127.0.0.1"), "listening")

const profile = fs.mkdtempSync(path.join(os.tmpdir(), "form-speed-"))
const flags = ["--headless", "--remote-debugging-pipe", `--user-data-dir=${profile}`]
if (process.getuid() === 0) flags.push("--no-sandbox")
const stdio = ["ignore", "ignore", "ignore", "pipe", "pipe"]
const browser = spawn(CHROME_PATH, flags, { stdio, timeout: 300_000 })
browser.on("exit", () => server.close())
process.on("exit", () => fs.rmSync(profile, { recursive: true, force: true, maxRetries: 5 }))

// Chromium's messages are JSON, and each ends with a NUL.
const waiting = []
let unread = ""
browser.stdio[4].on("data", chunk => {
  const messages = (unread + chunk).split("\0")
  unread = messages.pop()
  for (const message of messages.map(it => JSON.parse(it))) waiting[message.id]?.(message)
})

async function send(method, params, sessionId) {
  const answered = new Promise(resolve => waiting.push(resolve))
  const message = { id: waiting.length - 1, method, params, sessionId }
  browser.stdio[3].write(`${JSON.stringify(message)}\0`)
  const { result, error = result.exceptionDetails } = await answered
  if (error) throw Error(JSON.stringify(error))
  return result
}

const { targetId } = await send("Target.createTarget", { url: "about:blank" })
const { sessionId } = await send("Target.attachToTarget", { targetId, flatten: true })
const inTab = (method, params) => send(method, params, sessionId)

// Waits for an element with these words or this label, does something with it, and lets that draw.
async function withElement(selector, words, action = "") {
  const expression = `(async () => {
    const drawn = () => new Promise(done => requestAnimationFrame(() => setTimeout(done)))
    const words = ${JSON.stringify(words)}
    const matches = it => (it.ariaLabel ?? it.textContent).trim().startsWith(words)
    let it
    while (!(it = [...document.querySelectorAll("${selector}")].find(matches))) await drawn()
    const result = ${action || "null"}
    await drawn()
    return result
  })()`
  return (await inTab("Runtime.evaluate", { expression, awaitPromise: true })).result.value
}

const click = words => withElement("a, button", words, "it.click()")
const valueOf = label => withElement("dialog label", label, "it.control.value")

async function seconds(what, steps) {
  const started = performance.now()
  await steps()
  const taken = (performance.now() - started) / 1000
  console.log(`${what}: ${taken.toFixed(2)} s`)
  return taken
}

// Each key is drawn before the next, and this gives up on the rest after `most` seconds.
async function timeKeys(label, most = Infinity) {
  await withElement("dialog label", label, "(it.control.focus(), it.control.select())")
  const deadline = performance.now() + most * 1000
  return seconds(`typing in ${label}`, async () => {
    for (const text of keys) {
      await inTab("Input.dispatchKeyEvent", { type: "keyDown", text })
      await valueOf(label)
      if (performance.now() > deadline) break
    }
  })
}

function expect(isMet, problem) {
  if (isMet) return
  console.log(`FAILED: ${problem}`)
  process.exitCode = 1
}

try {
  await inTab("Page.navigate", { url: `http://127.0.0.1:${server.address().port}/parts` })
  await click("Catalog file")
  const file = `new File([${JSON.stringify(JSON.stringify(largeCatalog()))}], "large.json")`
  await withElement("input[type=file]", "", `(() => {
    const chosen = new DataTransfer()
    chosen.items.add(${file})
    it.files = chosen.files
    it.dispatchEvent(new Event("change", { bubbles: true }))
  })()`)
  await click("Replace")

  await click("Edit P0")
  const name = await timeKeys("Name")
  await click("Cancel")

  // No field whose words can't change an answer may be slower than that. This limit and the next
  // leave room for a busy machine.
  const most = name * 3 + 1
  async function expectQuick(label) {
    expect((await timeKeys(label, most)) <= most, `${label} lags behind a part's name`)
  }

  await click("Machines")
  await click("Edit machine")
  for (const label of ["Name", "Years made"]) await expectQuick(label)
  await click("Cancel")

  await click("Links")
  await click("Add a link")
  for (const [label, text] of [["New part", "P9999"], ["Old part", "P9998"]]) {
    await withElement("dialog label", label, "it.control.focus()")
    await inTab("Input.insertText", { text })
  }

  await expectQuick("Note for customers")
  await click("Cancel")

  const opening = await seconds("opening a link's form", async () => {
    await click("Edit P0 to P5000")
    await withElement("h3", "Deleting would change 8 orders")
  })

  await expectQuick("Note for customers")
  const editing = await seconds("changing its kind", async () => {
    await withElement("input", "Both ways", "it.click()")
  })

  await expectQuick("Note for customers")
  await click("Save")
  await click("Edit P0 to P5000")
  expect((await valueOf("Note for customers")) === keys, "the note that was saved lacks some keys")
  await click("Cancel")

  await click("Discontinue")
  await withElement("label", "Parts to discontinue", "it.control.focus()")
  const batch = await seconds("a batch's preview", async () => {
    await inTab("Input.insertText", { text: "P5000," })
    await withElement("p", "8 machines would be left without an answer")
  })

  expect(Math.max(opening, editing) <= batch * 1.5, "a link's form is slower than that preview")
} finally {
  await send("Browser.close")
}
