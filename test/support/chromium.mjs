// Opens the built site in Chromium, through DevTools. This is for what a page test can't ask of a
// browser: to reset its graphics, to use a high contrast theme, and to show the screen's pixels.
import { spawn } from "node:child_process"
import { once } from "node:events"
import { mkdtemp, readFile, rm } from "node:fs/promises"
import { createServer } from "node:http"
import { tmpdir } from "node:os"
import { extname, join } from "node:path"
import { setTimeout as sleep } from "node:timers/promises"
import { pixelsOf } from "./picture.mjs"

const contentTypes = { ".html": "text/html", ".js": "text/javascript", ".svg": "image/svg+xml" }

async function serve(folder) {
  const server = createServer(async (request, response) => {
    const path = new URL(request.url, "http://site").pathname.replace(/\/$/, "/index.html")
    const body = await readFile(join(folder, path)).catch(() => null)
    response.writeHead(body ? 200 : 404, { "content-type": contentTypes[extname(path)] ?? "text/plain" })
    response.end(body)
  })
  await once(server.listen(0, "127.0.0.1"), "listening")
  return server
}

// Returns a function that sends a DevTools command, and gives its answer.
function connect(chromium) {
  const waiting = new Map()
  let lastId = 0, unread = ""
  chromium.stdio[4].setEncoding("utf8").on("data", text => {
    const messages = (unread + text).split("\0")
    unread = messages.pop()
    for (const message of messages.map(JSON.parse)) waiting.get(message.id)?.(message)
  })

  return (method, params = {}, sessionId) => new Promise((resolve, reject) => {
    const timer = setTimeout(() => reject(new Error(`${method} got no answer`)), 60_000).unref()
    waiting.set(++lastId, ({ result, error }) => {
      clearTimeout(timer)
      if (error) reject(new Error(`${method}: ${error.message}`)); else resolve(result)
    })
    chromium.stdio[3].write(JSON.stringify({ id: lastId, method, params, sessionId }) + "\0")
  })
}

// Calls `use` with a tab on the game, and then closes the browser. `media` has media features, and
// `setUp` is a function that runs in the page before the game does.
export async function withGame({ flags = [], media = {}, setUp = () => {} }, use) {
  const server = await serve(process.env.SITE)
  const profile = await mkdtemp(join(tmpdir(), "sea-cave-"))
  const chromium = spawn(process.env.CHROME_PATH || "chromium", [
    "--headless", "--remote-debugging-pipe", `--user-data-dir=${profile}`, "--mute-audio",
    "--disable-partial-raster", // Without this, an outline that moves leaves faint pixels behind.
    ...(process.env.STET_NO_BROWSER_SANDBOX ? ["--no-sandbox"] : []), ...flags,
  ], { stdio: ["ignore", "ignore", "ignore", "pipe", "pipe"] })
  const exit = once(chromium, "exit")
  const send = connect(chromium)
  try {
    const { targetId } = await send("Target.createTarget", { url: "about:blank" })
    const { sessionId } = await send("Target.attachToTarget", { targetId, flatten: true })
    const tab = new Tab(send, sessionId)
    await tab.resize(800, 600)
    await tab.setMedia(media)
    await tab.send("Emulation.setFocusEmulationEnabled", { enabled: true })
    await tab.send("Page.enable")
    await tab.send("Page.addScriptToEvaluateOnNewDocument", { source: `(${setUp})()` })
    await tab.load(`http://127.0.0.1:${server.address().port}/`)
    await use(tab)
  } finally {
    send("Browser.close").catch(() => chromium.kill())
    await exit
    server.close()
    await rm(profile, { recursive: true, force: true, maxRetries: 10 })
  }
}

export const lessMotion = { "prefers-reduced-motion": "reduce" }

// A `setUp` that lists the pen of every canvas that the page draws on, on show or not, as `pens`.
export function keepPens() {
  window.pens = []
  const getContext = HTMLCanvasElement.prototype.getContext
  HTMLCanvasElement.prototype.getContext = function (...choices) {
    const pen = getContext.apply(this, choices)
    if (!pens.includes(pen)) pens.push(pen)
    return pen
  }
}

const margin = 12
const keyCodes = { Tab: 9, Enter: 13, Escape: 27, " ": 32, ArrowLeft: 37, ArrowUp: 38, ArrowRight: 39, ArrowDown: 40 }

class Tab {
  constructor(send, sessionId) {
    this.sendToBrowser = send
    this.send = (method, params) => send(method, params, sessionId)
  }

  // Calls a function in the page, where it sees only its arguments.
  async run(code, ...values) {
    const { result, exceptionDetails } = await this.send("Runtime.evaluate", {
      expression: `(${code})(...${JSON.stringify(values)})`, awaitPromise: true, returnByValue: true,
    })
    if (exceptionDetails) throw new Error(exceptionDetails.exception.description)
    return result.value
  }

  async until(condition, ...values) {
    for (let tries = 0; !(await this.run(condition, ...values)); tries++) {
      if (tries === 1200) throw new Error(`this never came true: ${condition}`)
      await sleep(50)
    }
  }

  // Waits until the page has drawn all that has happened, and whatever fades has finished.
  settle() {
    return this.run(async () => {
      await new Promise(requestAnimationFrame)
      await Promise.allSettled(document.getAnimations().map(animation => animation.finished))
      await new Promise(requestAnimationFrame)
    })
  }

  async load(url) {
    await this.send("Page.navigate", { url })
    await this.until(() => document.querySelector("#scene")?.hasAttribute("width"))
  }

  async reload() {
    await this.load(await this.run(() => location.href))
  }

  resize(width, height) {
    return this.send("Emulation.setDeviceMetricsOverride", { width, height, deviceScaleFactor: 1, mobile: false })
  }

  setMedia(media) {
    const features = Object.entries(media).map(([name, value]) => ({ name, value }))
    return this.send("Emulation.setEmulatedMedia", { features })
  }

  async press(...keys) {
    for (const key of keys) {
      const event = { key, windowsVirtualKeyCode: keyCodes[key] ?? key.toUpperCase().charCodeAt(0) }
      await this.send("Input.dispatchKeyEvent", { ...event, type: "keyDown", text: key === "Enter" ? "\r" : key.length === 1 ? key : "" })
      await this.send("Input.dispatchKeyEvent", { ...event, type: "keyUp" })
    }
    await this.settle()
  }

  async click({ x, y, width, height }) {
    const event = { x: x + width / 2, y: y + height / 2, button: "left", clickCount: 1 }
    for (const type of ["mousePressed", "mouseReleased"]) await this.send("Input.dispatchMouseEvent", { ...event, type })
    await this.send("Input.dispatchMouseEvent", { type: "mouseMoved", x: 0, y: 0 })
    await this.settle()
  }

  // Presses the button that has this label, or whose label starts with it and a colon.
  async choose(label) {
    await this.run(label => {
      const button = [...document.querySelectorAll("button")]
        .find(button => (button.ariaLabel ?? button.innerText).trim().split(":")[0] === label)
      button.focus()
      if (document.activeElement !== button) throw new Error(`${label} can't be pressed`)
    }, label)

    await this.press("Enter")
  }

  async tabToBoard() {
    for (let presses = 0; !await this.run(() => document.activeElement.role === "grid"); presses++) {
      if (presses === 30) throw new Error("Tab never reached the board")
      await this.press("Tab")
    }
  }

  async goTo(cave) {
    await this.choose("Caves")
    await this.choose(cave)
  }

  // This takes hints until the cave is solved, and leaves it at high tide.
  async solve() {
    while (!await this.run(() => document.querySelector(".onward") !== null)) await this.press(..."hhh3")
  }

  labels() {
    return this.run(() => [...document.querySelectorAll("[role=gridcell]")].map(cell => cell.ariaLabel))
  }

  // Where each match is in the window.
  boxes(selector) {
    return this.run(selector =>
      [...document.querySelectorAll(selector)].map(element => element.getBoundingClientRect().toJSON()), selector)
  }

  // What the player sees in the window. For speed, it may be cut down to a box and a margin round it.
  async pixels(box) {
    const [left, top] = box ? [box.x, box.y].map(edge => Math.max(Math.floor(edge) - margin, 0)) : [0, 0]
    const clip = box && {
      x: left, y: top + await this.run(() => scrollY),
      width: Math.ceil(box.width) + 2 * margin, height: Math.ceil(box.height) + 2 * margin, scale: 1,
    }

    const { data } = await this.send("Page.captureScreenshot", { clip, optimizeForSpeed: true })
    return pixelsOf(Buffer.from(data, "base64"), left, top)
  }
}
