// Serves the built site on the loopback address, and drives it in Chromium on the real clock.
import { spawn } from "node:child_process"
import { once } from "node:events"
import { mkdtemp, readFile, rm } from "node:fs/promises"
import { createServer } from "node:http"
import { tmpdir } from "node:os"
import { extname, join } from "node:path"

const contentTypes = { ".html": "text/html", ".js": "text/javascript", ".css": "text/css" }

async function serve(site) {
  const files = { "/": join(site, "index.html"), "/tap.js": join(import.meta.dirname, "tap.js") }
  const server = createServer(async (request, response) => {
    const file = files[request.url] ?? join(site, join("/", request.url))
    const body = await readFile(file).catch(() => null)
    response.setHeader("content-type", contentTypes[extname(file)] ?? "application/octet-stream")
    response.writeHead(body ? 200 : 404).end(body)
  })
  await once(server.listen(0, "127.0.0.1"), "listening")
  return server
}

// Returns a function that sends one DevTools command down Chromium's pipe, and awaits its result.
function connect(chromium) {
  const waiting = []
  let unread = ""
  chromium.stdio[4].setEncoding("utf8").on("data", text => {
    const messages = (unread + text).split("\0")
    unread = messages.pop()
    for (const { id, result, error } of messages.map(message => JSON.parse(message))) {
      if (error) waiting[id].reject(new Error(error.message))
      else waiting[id]?.resolve(result)
    }
  })
  chromium.on("exit", () => waiting.forEach(call => call.reject(new Error("Chromium ended"))))

  return (method, params, sessionId) => new Promise((resolve, reject) => {
    const id = waiting.push({ resolve, reject }) - 1
    chromium.stdio[3].write(JSON.stringify({ id, method, params, sessionId }) + "\0")
  })
}

class Page {
  constructor(send) { this.send = send }

  // Calls `action` in the page, where `ear` is listening.
  async run(action, ...args) {
    const { result, exceptionDetails } = await this.send("Runtime.evaluate", {
      expression: `(${action})(...${JSON.stringify(args)})`,
      awaitPromise: true,
      returnByValue: true,
    })
    if (exceptionDetails) throw new Error(result.description)
    return result.value
  }

  box(selector) {
    return this.run(async selector => {
      await ear.until(() => document.querySelector(selector))
      return document.querySelector(selector).getBoundingClientRect().toJSON()
    }, selector)
  }

  // The text of all the elements that match, run together.
  text(selector) {
    return this.run(
      selector => Array.from(document.querySelectorAll(selector), node => node.textContent).join(""),
      selector,
    )
  }

  // Presses at the first point, moves through the rest and lets go. Each is a pair of fractions of
  // the element's width and height.
  async drag(selector, points) {
    const box = await this.box(selector)
    const mouse = (type, [across, down]) => this.send("Input.dispatchMouseEvent", {
      type,
      x: box.x + across * box.width,
      y: box.y + down * box.height,
      button: "left",
      clickCount: 1,
    })
    await mouse("mousePressed", points[0])
    for (const point of points.slice(1)) await mouse("mouseMoved", point)
    await mouse("mouseReleased", points.at(-1))
  }

  click(selector) { return this.drag(selector, [[0.5, 0.5]]) }

  async usePhone(height) {
    const screen = { width: 390, height, deviceScaleFactor: 2, mobile: true }
    await this.send("Emulation.setDeviceMetricsOverride", screen)
    await this.send("Emulation.setTouchEmulationEnabled", { enabled: true, maxTouchPoints: 5 })
    await this.box("#lane-kick[viewBox='0 0 468 126']")
  }

  // Each finger is an [id, x, y].
  async touch(type, ...fingers) {
    const touchPoints = fingers.map(([id, x, y]) => ({ id, x, y }))
    await this.send("Input.dispatchTouchEvent", { type, touchPoints })
    await this.run(() => new Promise(requestAnimationFrame))
  }
}

// A song's link. Each lane has a symbol for each step's pile and one for its gap.
export function song(tempo, swing, { kick = "", snare = "", hat = "", tom = "", bell = "" }) {
  const tiles = [kick, snare, hat, tom, bell].map(lane => lane.padEnd(32, "0"))
  return `v1-${tempo}-${swing}--${tiles.join("")}`
}

// A link with rooms A, B and so on, each of which is taken from a song's link. A stop is a room's
// index and its bars.
export function withRooms(songs, stops, wires = "") {
  const [, tempo, swing] = songs[0].split("-")
  const route = stops.map(([room, bars]) => `${room}${bars.toString(17)}0`).join("")
  const rooms = Array.from({ length: 8 }, (_, at) => songs[at] ? `${wires}-${songs[at].slice(-160)}` : "x")
  return [`v2-${tempo}-${swing}-${route}`, ...rooms].join(".")
}

// Opens a song's link in a new browser, so that none of the page's code has been warmed up.
export async function withSong(code, use) {
  const server = await serve(process.env.SITE)
  const profile = await mkdtemp(join(tmpdir(), "carpet-spark-"))
  const flags = ["--headless", "--remote-debugging-pipe", "--mute-audio", "--window-size=1280,1000"]
  flags.push("--disable-background-networking", `--user-data-dir=${profile}`)

  // Chromium can't have its sandbox as root. It opens nothing but our own page.
  if (process.getuid?.() === 0) flags.push("--no-sandbox")
  const chromium = spawn(process.env.CHROME_PATH || "chromium", flags, {
    stdio: ["ignore", "ignore", "ignore", "pipe", "pipe"],
    timeout: 120_000,
  })
  const ended = once(chromium, "exit")
  const send = connect(chromium)
  try {
    await send("Browser.setDownloadBehavior", { behavior: "deny" })
    const { targetId } = await send("Target.createTarget", { url: "about:blank" })
    const { sessionId } = await send("Target.attachToTarget", { targetId, flatten: true })
    const page = new Page((method, params) => send(method, params, sessionId))
    const source = await readFile(join(import.meta.dirname, "ear.js"), "utf8")
    await page.send("Page.enable")
    await page.send("Page.addScriptToEvaluateOnNewDocument", { source })
    await page.send("Page.navigate", { url: `http://127.0.0.1:${server.address().port}/#${code}` })
    await page.box(".play")
    await page.run(() => ear.open())
    return await use(page)
  } finally {
    server.close()
    send("Browser.close").catch(() => {})  // It may end before it answers.
    await ended
    await rm(profile, { recursive: true, maxRetries: 10 })
  }
}
