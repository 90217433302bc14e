#!/usr/bin/env node
// Tries the built page in Chromium, for what page tests can't do or only simulate:
// - the time that a step of Reel or a press of Tune takes, and that a full list takes to open;
// - a full storage, which still takes a write that's no longer than the last;
// - a window that loses the focus, and a clipboard that refuses a link.
import assert from "node:assert/strict"
import { spawn } from "node:child_process"
import { once } from "node:events"
import { mkdtemp, readFile, rm } from "node:fs/promises"
import { createServer } from "node:http"
import { tmpdir } from "node:os"
import { extname, join } from "node:path"
import { setTimeout as sleep } from "node:timers/promises"

const { SITE, CHROME_PATH } = process.env
const types = { ".html": "text/html", ".js": "text/javascript", ".css": "text/css", ".wasm": "application/wasm" }
const server = createServer(async (request, response) => {
  const path = join(SITE, request.url === "/" ? "index.html" : request.url)
  const body = await readFile(path).catch(() => null)
  response.writeHead(body ? 200 : 404, { "content-type": types[extname(path)] ?? "text/plain" }).end(body)
}).listen(0, "127.0.0.1")

const profile = await mkdtemp(join(tmpdir(), "harp-"))
const chromium = spawn(
  CHROME_PATH ?? "chromium",
  ["--headless", "--no-sandbox", "--remote-debugging-pipe", `--user-data-dir=${profile}`],
  { stdio: ["ignore", "ignore", "ignore", "pipe", "pipe"], timeout: 300_000 },
)

const waiting = new Map()
let unread = "", lastId = 0, sessionId
chromium.stdio[4].setEncoding("utf8").on("data", text => {
  const messages = (unread + text).split("\0")
  unread = messages.pop()
  for (const message of messages.map(it => JSON.parse(it))) waiting.get(message.id)?.(message)
})

async function send(method, params = {}) {
  chromium.stdio[3].write(JSON.stringify({ id: ++lastId, method, params, sessionId }) + "\0")
  const reply = await new Promise(resolve => waiting.set(lastId, resolve))
  assert.ifError(reply.error ?? reply.result.exceptionDetails)
  return reply.result
}

async function run(work, ...args) {
  const expression = `(${work})(...${JSON.stringify(args)})`
  return (await send("Runtime.evaluate", { expression, awaitPromise: true, returnByValue: true })).result.value
}

async function expectCount(selector, count) {
  const found = () => run(it => document.querySelectorAll(it).length, selector)
  for (let tries = 0; tries < 1200 && (await found()) !== count; tries++) await sleep(50)
  assert.equal(await found(), count, selector)
}

const textOf = selector => run(it => document.querySelector(it).textContent, selector)
const press = label => run(it => document.querySelector(`[aria-label="${it}"]`).click(), label)
const savedWeb = () => run(() => JSON.parse(localStorage.getItem("piece")))

async function load(spans) {
  await send("Page.navigate", { url: "about:blank" })

  // Chromium may never answer a navigation that starts while the last is still under way.
  await expectCount(".span", 0)
  await send("Page.navigate", { url: `http://127.0.0.1:${server.address().port}/` })
  await expectCount(".span", spans)
}

async function choose(item) {
  for (const label of ["New web", item]) {
    await run(async label => {
      [...document.querySelectorAll("button")].find(it => it.textContent.trim() === label).click()
      for (const _ of [1, 2]) await new Promise(requestAnimationFrame)
    }, label)
  }
}

// The page's own time, which a busy machine doesn't add to.
async function secondsWorked(metric = "TaskDuration") {
  return (await send("Performance.getMetrics")).metrics.find(it => it.name === metric).value
}

// Does something with the mouse, at a point of the scene.
async function mouse(type, x, y) {
  const place = await run((x, y) => new DOMPoint(x, y).matrixTransform(document.querySelector(".web").getScreenCTM()).toJSON(), x, y)
  const buttons = type === "mouseReleased" ? 0 : 1
  await send("Input.dispatchMouseEvent", { type, x: place.x, y: place.y, button: "left", buttons, clickCount: 1 })
}

async function chooseTool(label) {
  await run(label => [...document.querySelectorAll(".tools button")].find(it => it.textContent.trim() === label).click(), label)
}

function middleOf(selector, index) {
  return run((selector, index) => {
    const span = document.querySelectorAll(selector)[index]
    const { x, y } = span.getPointAtLength(span.getTotalLength() / 2)
    return [x, y]
  }, selector, index)
}

// Reels a span up a step at a time and back again, and returns the slowest step's time and each note.
// Only the page's code is timed, since any number of frames may be painted while this waits.
async function timeSteps(x, y, steps) {
  const times = [], notes = []
  await chooseTool("Reel")
  await mouse("mousePressed", x, y)
  for (let step = 1; step <= steps; step++) {
    const before = await secondsWorked("ScriptDuration")
    await mouse("mouseMoved", x, y - 30 * step - 10)
    notes.push(await textOf(".reading .note"))
    times.push((await secondsWorked("ScriptDuration")) - before)
  }

  await mouse("mouseMoved", x, y)
  await mouse("mouseReleased", x, y)
  return { seconds: Math.max(...times), notes: notes.join(" ") }
}

async function cutDown(top, bottom) {
  await chooseTool("Cut")
  await mouse("mousePressed", top, 20)
  await mouse("mouseMoved", bottom, 680)
  await mouse("mouseReleased", bottom, 680)
}

// Presses Tune, and expects it to take in so many spans, within so many seconds.
async function timePress(name, fewest, limit) {
  const before = await secondsWorked("ScriptDuration")
  await send("Input.dispatchKeyEvent", { type: "keyDown", key: "t", code: "KeyT" })
  await send("Input.dispatchKeyEvent", { type: "keyUp", key: "t", code: "KeyT" })
  const seconds = (await secondsWorked("ScriptDuration")) - before
  const remark = await textOf(".remark")
  console.log(`A press on ${name} took ${seconds.toFixed(2)} s. ${remark}`)
  assert(seconds < limit)
  assert(Number(remark.match(/(\d+) spans? \w+ taken in/)?.[1]) >= fewest)
}

async function openFresh() {
  await run(() => localStorage.clear())
  await load(71)
}

async function expectStrokeToEndWithTheFocus() {
  await openFresh()
  await chooseTool("Cut")
  await mouse("mousePressed", 430, 140)
  await mouse("mouseMoved", 600, 130)
  await expectCount(".span", 72)
  await run(async () => {
    dispatchEvent(new Event("blur"))
    await new Promise(requestAnimationFrame)
  })

  assert.equal(await textOf(".remark"), "Cut 1 span. 51 spans changed pitch. 18 spans went slack.")
  await mouse("mouseMoved", 800, 130)
  await mouse("mouseReleased", 800, 130)
  await expectCount(".span", 72)
  await press("Undo")
  await expectCount(".span:not(.slack)", 71)
  await expectCount(".span", 71)
}

async function expectRefusedLinkInTheAddress() {
  await openFresh()
  await choose("Lyre")
  await run(() => { navigator.clipboard.writeText = () => Promise.reject(new DOMException("", "NotAllowedError")) })
  await press("Copy a link")
  await expectCount(".toast", 1)
  assert.match(await textOf(".toast"), /The link couldn't be copied, so it's in the address bar\./)
  assert.equal(await run(() => location.hash), `#${await savedWeb()}`)
  await expectCount(".span", 17)
}

// Fifteen rings on eight spokes make 240 spans. The innermost come first, which is slowest to read.
const rim = [1, 6, 7, 8, 9, 4, 3, 2]
let largest = "moonrise"
for (let knot = 0; knot < 120; knot++) {
  const outward = knot < 112 ? knot + 8 : `${rim[knot % 8]}.100`
  const beside = knot - (knot % 8) + ((knot + 1) % 8)
  largest += `_${knot}-${outward}-18000_${knot}-${beside}-${14000 * (1 + (knot >> 3))}`
}

try {
  const { targetId } = await send("Target.createTarget", { url: "about:blank" })
  sessionId = (await send("Target.attachToTarget", { targetId, flatten: true })).sessionId
  await load(71)
  await send("Performance.enable", { timeDomain: "threadTicks" })
  const onOrb = await timeSteps(612, 189, 5)
  console.log(`The slowest step of Reel on the orb took ${onOrb.seconds.toFixed(3)} s.`)
  assert.equal(onOrb.notes, "G3 A3 C4 D4 E4")
  assert(onOrb.seconds < 0.1)

  // A slack span's first step has the most notes to try.
  await cutDown(820, 820)
  await load(75)
  await send("Performance.enable", { timeDomain: "threadTicks" })
  const onSlack = await timeSteps(...(await middleOf(".span.slack", 0)), 1)
  console.log(`A slack span's first step, to ${onSlack.notes}, took ${onSlack.seconds.toFixed(3)} s.`)
  assert.notEqual(onSlack.notes, "slack")
  assert(onSlack.seconds < 0.1)

  await run(link => localStorage.setItem("piece", JSON.stringify(link)), largest)
  await load(240)
  const onLargest = await timeSteps(...(await middleOf(".span.slack", 0)), 1)
  console.log(`A step on a 240-span web, to ${onLargest.notes}, took ${onLargest.seconds.toFixed(3)} s.`)
  assert.notEqual(onLargest.notes, "slack")

  await run(() => {
    for (let size = 1 << 22; size >= 1; size >>= 1) {
      try { localStorage.setItem("filler", (localStorage.getItem("filler") ?? "") + "x".repeat(size)) } catch {}
    }
  })

  await choose("Bare branches")
  await expectCount(".unsaved", 1)
  await choose("Lyre")
  await load(240)

  await run(() => localStorage.removeItem("filler"))
  await choose("Bare branches")
  await run(() => {
    const key = Object.keys(localStorage).find(it => it.startsWith("earlier/"))
    for (let i = 10; i < 33; i++) localStorage.setItem(key.slice(0, -2) + i, localStorage.getItem(key))
  })

  await send("Performance.enable", { timeDomain: "threadTicks" })
  const before = await secondsWorked()
  await choose("Earlier webs")
  await expectCount(".entry", 24)
  const seconds = (await secondsWorked()) - before
  console.log(`A full list of 240-span webs opened in ${seconds.toFixed(2)} s.`)
  assert(seconds < 1)

  await run(() => document.querySelector(".entry").click())
  await expectCount(".span", 240)

  await cutDown(600, 610)
  for (const which of ["a halved 240-span web", "it again"]) await timePress(which, 1, 3)
  for (const [pattern, top, bottom, fewest] of [["Orb web", 820, 820, 20], ["Orb web", 600, 610, 1], ["Rosette", 600, 610, 1]]) {
    await choose(pattern)
    await cutDown(top, bottom)
    await timePress(`the ${pattern.toLowerCase()} cut at ${top}`, fewest, 2)
  }

  await expectStrokeToEndWithTheFocus()
  await expectRefusedLinkInTheAddress()
} finally {
  sessionId = undefined
  await Promise.all([once(chromium, "exit"), send("Browser.close")])
  server.close()
  await rm(profile, { recursive: true, force: true, maxRetries: 5 })
}
