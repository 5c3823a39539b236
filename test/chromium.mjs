// Drives the built site in a real Chromium, for what a page test can't do.
import { spawn } from "node:child_process"
import { existsSync, mkdtempSync, readFileSync, rmSync, writeFileSync } from "node:fs"
import { createServer } from "node:http"
import { tmpdir } from "node:os"
import { delimiter, extname, join } from "node:path"
import { setTimeout as sleep } from "node:timers/promises"

const types = { ".html": "text/html", ".js": "text/javascript", ".css": "text/css" }

function findChromium() {
  const names = ["chromium", "chromium-browser", "google-chrome"]
  const onPath = process.env.PATH.split(delimiter).flatMap(at => names.map(name => join(at, name)))
  return process.env.CHROME_PATH ?? process.env.CHROME ?? onPath.find(existsSync)
}

async function serveSite() {
  const server = createServer((request, response) => {
    const { pathname } = new URL(request.url, "http://site")
    const file = join(process.env.SITE, pathname === "/" ? "index.html" : pathname)
    if (!existsSync(file)) return response.writeHead(404).end()
    response.writeHead(200, { "content-type": types[extname(file)] ?? "text/plain" })
    response.end(readFileSync(file))
  })
  await new Promise(done => server.listen(0, "127.0.0.1", done))
  return server
}

// Gives a function that sends a DevTools command down the browser's pipe, and waits for its answer.
function connect(browser) {
  const asked = new Map()
  let count = 0, unread = ""
  browser.stdio[4].setEncoding("utf8").on("data", text => {
    const messages = (unread + text).split("\0")
    unread = messages.pop()
    for (const message of messages.map(JSON.parse)) asked.get(message.id)?.(message)
  })
  return (method, params = {}, sessionId) => new Promise((resolve, reject) => {
    asked.set(++count, ({ result, error }) =>
      error ? reject(new Error(`${method}: ${error.message}`)) : resolve(result))
    browser.stdio[3].write(JSON.stringify({ id: count, method, params, sessionId }) + "\0")
  })
}

export async function inChromium(flags, play) {
  const program = findChromium()
  if (!program) return writeFileSync(process.env.SKIP_FILE, "There's no Chromium here.")
  const server = await serveSite()
  const profile = mkdtempSync(join(tmpdir(), "chromium-"))
  const browser = spawn(
    program,
    ["--headless", "--no-sandbox", "--remote-debugging-pipe", `--user-data-dir=${profile}`, ...flags],
    { stdio: ["ignore", "ignore", "ignore", "pipe", "pipe"], timeout: 300_000 },
  )
  const exit = new Promise(done => browser.on("exit", done))
  const send = connect(browser)
  try {
    await Promise.race([
      play({ send, openTab: device => openTab(send, server.address().port, device) }),
      exit.then(() => { throw new Error("Chromium crashed, or ran out of time") }),
    ])
  } finally {
    send("Browser.close").catch(() => {})
    await exit
    server.close()
    rmSync(profile, { recursive: true, force: true, maxRetries: 10 })
  }
}

// Each tab has storage of its own, as if it were in a new browser.
async function openTab(sendToBrowser, port, { width, height, mobile = false }) {
  const { browserContextId } = await sendToBrowser("Target.createBrowserContext")
  const { targetId } = await sendToBrowser("Target.createTarget", { url: "about:blank", browserContextId })
  const { sessionId } = await sendToBrowser("Target.attachToTarget", { targetId, flatten: true })
  const tab = {
    send: (method, params) => sendToBrowser(method, params, sessionId),
    close: () => sendToBrowser("Target.disposeBrowserContext", { browserContextId }),

    // Runs a function in the page.
    async ask(question, ...args) {
      const expression = `(${question})(...${JSON.stringify(args)})`
      const { result, exceptionDetails } =
        await tab.send("Runtime.evaluate", { expression, returnByValue: true, awaitPromise: true })
      if (exceptionDetails) throw new Error(result.description)
      return result.value
    },

    async until(question, ...args) {
      for (let tries = 0; tries < 600; tries++) {
        if (await tab.ask(question, ...args)) return
        await sleep(100)
      }
      throw new Error(`it never came true that ${question}`)
    },

    async visit(address) {
      await tab.send("Page.navigate", { url: `http://127.0.0.1:${port}${address}` })
      await tab.until(() => document.querySelector(".board") !== null)
    },

    middle: selector => tab.ask(selector => {
      const box = document.querySelector(selector).getBoundingClientRect()
      return { x: box.x + box.width / 2, y: box.y + box.height / 2 }
    }, selector),

    async click(selector) {
      const at = await tab.middle(selector)
      for (const type of ["mousePressed", "mouseReleased"]) {
        await tab.send("Input.dispatchMouseEvent", { type, ...at, button: "left", clickCount: 1 })
      }
    },

    // A trail is written as in a link.
    async draw(trail) {
      for (const digit of trail) await tab.click(`#cell-${parseInt(digit, 16)}`)
    },

    trail: () => tab.ask(() => [...document.querySelectorAll(".square")]
      .map((square, cell) => [parseInt(square.ariaLabel), cell.toString(16)])
      .filter(([place]) => place > 0).sort((a, b) => a[0] - b[0]).map(([, cell]) => cell).join("")),
  }

  await tab.send("Emulation.setDeviceMetricsOverride", { width, height, mobile, deviceScaleFactor: 1 })
  await tab.send("Emulation.setTouchEmulationEnabled", { enabled: mobile, maxTouchPoints: 5 })
  await tab.visit("/")
  return tab
}
