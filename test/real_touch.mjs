#!/usr/bin/env node
// Tests the built page with what a page test can't do: zoom it for good, touch it with a broad
// fingertip, flick it so that it glides on, and drag with the mouse's middle button.
import assert from "node:assert/strict"
import { spawn } from "node:child_process"
import { mkdtempSync, readFile, rmSync } from "node:fs"
import { createServer } from "node:http"
import { tmpdir } from "node:os"
import { extname, join } from "node:path"
import { setTimeout as sleep } from "node:timers/promises"

const types = { ".html": "text/html", ".js": "text/javascript", ".css": "text/css" }
const server = createServer((request, response) => {
  const path = request.url === "/" ? "/index.html" : request.url
  readFile(join(process.env.SITE, path), (error, bytes) => {
    response.writeHead(error ? 404 : 200, { "content-type": types[extname(path)] ?? "image/svg+xml" })
    response.end(bytes)
  })
}).listen(0, "127.0.0.1")

// Chromium takes commands on its file 3, answers on its file 4, and quits when they close.
const profile = mkdtempSync(join(tmpdir(), "drawbridge-"))
const chromium = spawn(
  process.env.CHROME ?? process.env.CHROME_PATH ?? "chromium",
  ["--headless", "--no-sandbox", "--remote-debugging-pipe", `--user-data-dir=${profile}`],
  { stdio: ["ignore", "ignore", "ignore", "pipe", "pipe"] },
)
const waiting = []
let unread = "", sessionId
chromium.stdio[4].setEncoding("utf8").on("data", text => {
  const messages = (unread + text).split("\0")
  unread = messages.pop()
  for (const message of messages.map(json => JSON.parse(json))) waiting[message.id]?.(message)
})

async function send(method, params) {
  const { result, error } = await new Promise(resolve => {
    const id = waiting.push(resolve) - 1
    chromium.stdio[3].write(JSON.stringify({ id, method, params, sessionId }) + "\0")
  })
  assert.equal(error ?? result.exceptionDetails, undefined)
  return result
}

async function ask(expression) {
  const answer = await send("Runtime.evaluate", { expression, returnByValue: true, awaitPromise: true })
  return answer.result.value
}

const readings = () => ask(`[...document.querySelectorAll(".reading")].map(it => it.textContent).join(" ")`)
const drawn = () => ask("new Promise(done => requestAnimationFrame(() => requestAnimationFrame(done)))")
const still = "0 0 0 0 0"

// Opens Butter Gate in a fresh browser with a touch screen.
async function open(width, height) {
  sessionId = undefined
  const { browserContextId } = await send("Target.createBrowserContext")
  const { targetId } = await send("Target.createTarget", { url: "about:blank", browserContextId })
  sessionId = (await send("Target.attachToTarget", { targetId, flatten: true })).sessionId
  await send("Emulation.setDeviceMetricsOverride", { width, height, deviceScaleFactor: 1, mobile: true })
  await send("Emulation.setTouchEmulationEnabled", { enabled: true, maxTouchPoints: 5 })
  await send("Page.navigate", { url: `http://127.0.0.1:${server.address().port}/` })
  while (await readings() !== still) await sleep(50)
  await drawn()
}

// Where a point of the picture is in the window.
async function at(x, y) {
  const box = await ask(`document.querySelector(".stage").getBoundingClientRect().toJSON()`)
  return [box.x + x * box.width / 880, box.y + y * box.width / 880]
}

// Slides fingers, each given as [x, y, dx, dy], in a tenth of a second by the events' own clock.
// Unless it's a flick, they rest before they lift.
async function slide(fingers, { isFlick = false } = {}) {
  const start = Date.now() / 1000 - (isFlick ? 0.11 : 0.4)
  const touch = (type, step, touching) => send("Input.dispatchTouchEvent", {
    type,
    timestamp: start + step / 100,
    touchPoints: touching.map(([x, y, dx, dy], id) => (
      { id, x: x + dx * step / 10, y: y + dy * step / 10, radiusX: 15, radiusY: 15 }
    )),
  })
  await touch("touchStart", 0, fingers)
  for (let step = 1; step <= 10; step++) await touch("touchMove", step, fingers)
  await touch("touchEnd", isFlick ? 11 : 40, [])
  await drawn()
}

async function aPinchZooms() {
  await open(390, 844)
  await slide([[...await at(109, 560), -30, 60], [...await at(360, 520), 60, -60]])
  assert(await ask("visualViewport.scale") > 1.2, "a pinch zooms")
  assert.equal(await readings(), still, "a pinch moves nothing")
}

async function aNearMissScrolls() {
  await open(390, 560)
  await slide([[...await at(66, 550), 0, -80]])
  assert(await ask("scrollY") > 0, "a swipe on the ruler beside a handle scrolls")
  assert.equal(await readings(), still, "a swipe on the ruler beside a handle moves nothing")
}

// At this width the picture stays in place, so the handle can be aimed at. The page is lengthened
// to give the glide room.
async function catchingAGlideMovesNothing(distance) {
  let mouse

  // On a busy machine, the glide may be over before the finger lands.
  do {
    await open(932, 430)
    await ask(`document.querySelector("main").style.height = "50000px"; scrollTo(0, 200)`)
    await drawn()
    mouse = await at(109, 560)
    await ask(`var isGliding, wasCaught
      onscroll = () => { isGliding = true }
      onscrollend = () => { isGliding = false }
      onpointerdown = () => { wasCaught = isGliding }`)
    await slide([[...await at(640, 700), 0, -360]], { isFlick: true })
    await slide([[...mouse, 0, distance]])
  } while (!await ask("wasCaught"))

  assert.equal(await readings(), still, "a finger that catches a gliding page moves nothing")
  await sleep(500)
  await slide([[...mouse, 0, 0]])
  assert.equal(await readings(), "↓4 0 ↑4 0 0", "a tap pulls once the page is still")
}

// Drags handle A down three notches, and returns the readings and the count of the notebook's lines.
async function dragWith(button) {
  const [from, to] = [await at(109, 518), await at(109, 551)]
  for (const [type, [x, y]] of [["mousePressed", from], ["mouseMoved", to], ["mouseReleased", to]]) {
    await send("Input.dispatchMouseEvent", { type, x, y, button, clickCount: 1 })
  }
  await drawn()
  return [await readings(), await ask(`document.querySelectorAll(".notebook .pulled").length`)]
}

async function onlyTheLeftButtonDrags() {
  await open(1400, 804)
  await ask(`document.querySelector("[aria-label='2 notches']").click()`)
  assert.deepEqual(await dragWith("middle"), [still, 0], "the middle button moves nothing")
  assert.deepEqual(await dragWith("left"), ["↓3 0 ↑3 0 0", 1], "the same drag pulls with the left")
}

setTimeout(() => assert.fail("this took over two minutes"), 120_000).unref()
try {
  await aPinchZooms()
  await aNearMissScrolls()
  await catchingAGlideMovesNothing(0)
  await catchingAGlideMovesNothing(-40)
  await onlyTheLeftButtonDrags()
} finally {
  server.close()
  server.closeAllConnections()
  chromium.on("exit", () => rmSync(profile, { recursive: true, force: true, maxRetries: 10 }))
  sessionId = undefined
  send("Browser.close")
}
