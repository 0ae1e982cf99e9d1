#!/usr/bin/env node
// Plays the built page on an emulated phone that stays zoomed in, which a page test can't do.
import assert from "node:assert/strict"
import { spawn } from "node:child_process"
import { once } from "node:events"
import { existsSync, mkdtempSync, readFileSync } from "node:fs"
import { rm } from "node:fs/promises"
import { createServer } from "node:http"
import { tmpdir } from "node:os"
import { extname, join } from "node:path"
import { setTimeout as sleep } from "node:timers/promises"

const types = { ".html": "text/html", ".js": "text/javascript", ".css": "text/css" }
const server = createServer((request, response) => {
  const path = new URL(request.url, "http://localhost").pathname
  const file = join(process.env.SITE, path === "/" ? "index.html" : path)
  if (!existsSync(file)) return response.writeHead(404).end()
  response.writeHead(200, { "content-type": types[extname(file)] ?? "text/plain" })
  response.end(readFileSync(file))
}).listen(0, "127.0.0.1")
await once(server, "listening")

// Chromium's sandbox won't start as root, and it only opens our own page.
const profile = mkdtempSync(join(tmpdir(), "zoom-"))
const chromium = spawn(
  process.env.CHROME ?? process.env.CHROME_PATH ?? "chromium",
  ["--headless", "--no-sandbox", "--remote-debugging-pipe", "--window-size=800,1000", `--user-data-dir=${profile}`],
  { stdio: ["ignore", "ignore", "ignore", "pipe", "pipe"], timeout: 120_000 },
)

// The DevTools protocol has one JSON message before each zero byte.
const waiting = new Map()
let sessionId, unread = ""
chromium.stdio[4].setEncoding("utf8").on("data", text => {
  const messages = (unread + text).split("\0")
  unread = messages.pop()
  for (const message of messages.map(it => JSON.parse(it))) waiting.get(message.id)?.(message)
})

async function send(method, params = {}) {
  const id = waiting.size + 1
  const reply = new Promise(resolve => waiting.set(id, resolve))
  chromium.stdio[3].write(JSON.stringify({ id, method, params, sessionId }) + "\0")
  const { result, error } = await reply
  assert.equal(error, undefined)
  return result
}

const ask = async expression => (await send("Runtime.evaluate", { expression, returnByValue: true })).result.value

async function expectSoon(condition) {
  for (let tries = 0; tries < 200 && !(await ask(condition)); tries++) await sleep(50)
  assert.ok(await ask(condition), condition)
}

// Each finger has a path, [from, to], whose points are on the screen, in the page's pixels.
async function slide(...paths) {
  const at = part => paths.map(([from, to], id) => (
    { id, x: from.x + (to.x - from.x) * part, y: from.y + (to.y - from.y) * part }
  ))
  await send("Input.dispatchTouchEvent", { type: "touchStart", touchPoints: at(0) })
  for (let step = 1; step <= 12; step++) {
    await send("Input.dispatchTouchEvent", { type: "touchMove", touchPoints: at(step / 12) })
    await sleep(16)
  }

  await sleep(150)  // Fingers that have stopped don't fling the page.
  await send("Input.dispatchTouchEvent", { type: "touchEnd", touchPoints: [] })
}

const cell = (column, row) => ask(`{
  const { x, y, width } = board.getBoundingClientRect(), { offsetLeft, offsetTop } = visualViewport
  ;({ x: x + ${column + 0.5} * width / 13 - offsetLeft, y: y + ${row + 0.5} * width / 13 - offsetTop })
}`)

const allInSight = `[...document.querySelectorAll("#status, .toolbar button")].every(part => {
  const { left, right, top, bottom } = part.getBoundingClientRect(), view = visualViewport
  return left >= view.offsetLeft && right <= view.offsetLeft + view.width
    && top >= view.offsetTop && bottom <= view.offsetTop + view.height
})`

const drawn = `[...document.querySelectorAll("#board .outline, .reach, .penciled, .draft, .refusal")]
  .map(it => it.getAttribute("class") + " " + it.firstElementChild?.getAttribute("height")).join()`

try {
  const { targetId } = await send("Target.createTarget", { url: "about:blank" })
  sessionId = (await send("Target.attachToTarget", { targetId, flatten: true })).sessionId
  await send("Emulation.setDeviceMetricsOverride", { width: 390, height: 740, deviceScaleFactor: 1, mobile: true })
  await send("Emulation.setTouchEmulationEnabled", { enabled: true, maxTouchPoints: 5 })
  await send("Page.navigate", { url: `http://127.0.0.1:${server.address().port}/?puzzle=24` })
  await expectSoon(`document.activeElement.matches("main")`)
  await sleep(500)

  // One finger draws Zoya, three cells high, on a page that's zoomed in.
  await send("Emulation.setPageScaleFactor", { pageScaleFactor: 2.5 })
  await expectSoon(`visualViewport.scale === 2.5 && !${allInSight}`)
  await slide([await cell(1, 2), await cell(1, 4)])
  await expectSoon(`${drawn} === "outline zoya 292"`)

  // Two fingers move the page until the board fills the screen, and then zoom out.
  await slide([{ x: 60, y: 280 }, { x: 30, y: 160 }], [{ x: 130, y: 280 }, { x: 100, y: 160 }])
  await expectSoon(`visualViewport.pageTop > 80 && visualViewport.scale > 2`)
  await slide([{ x: 75, y: 20 }, { x: 75, y: 130 }], [{ x: 75, y: 270 }, { x: 75, y: 160 }])
  await expectSoon(`visualViewport.scale < 1.01 && ${allInSight}`)
  assert.equal(await ask(drawn), "outline zoya 292")

  // A trackpad's pinch, which is the wheel with Ctrl, lets go of a corner.
  const corner = await cell(8, 9)
  await slide([corner, corner])
  await expectSoon(`${drawn}.includes("draft")`)
  await send("Input.dispatchMouseEvent", { type: "mouseWheel", ...corner, deltaX: 0, deltaY: -10, modifiers: 2 })
  await expectSoon(`${drawn} === "outline zoya 292"`)
} finally {
  const closed = once(chromium, "close")
  chromium.kill()
  await closed
  server.close()
  await rm(profile, { recursive: true, force: true, maxRetries: 10 })
}
