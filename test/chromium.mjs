// Plays the built site in Chromium as it comes, from a plain file server. It's for what a page test
// can't have: the pages that a browser keeps for Back and Forward, and forced colors.
import { spawn } from "node:child_process"
import { once } from "node:events"
import { mkdtempSync, readFileSync, rmSync } from "node:fs"
import { createServer } from "node:http"
import { tmpdir } from "node:os"
import { extname, join } from "node:path"
import { setTimeout as sleep } from "node:timers/promises"

const types = { ".html": "text/html", ".js": "text/javascript", ".svg": "image/svg+xml" }

// While this is a promise, the server keeps its answers back until that's settled.
let stall = null

const server = createServer(async (request, response) => {
  await stall
  const path = new URL(request.url, origin).pathname.replace(/\/$/, "/index.html")
  if (!(extname(path) in types)) return response.writeHead(404).end()
  response.writeHead(200, { "content-type": types[extname(path)] })
  response.end(readFileSync(join(process.env.SITE, path)))
})
await once(server.listen(0, "127.0.0.1"), "listening")
const origin = `http://127.0.0.1:${server.address().port}`

export async function while_server_stalls(steps) {
  const { promise, resolve } = Promise.withResolvers()
  stall = promise
  try { await steps() } finally { resolve() }
}

// Chromium goes without its sandbox only where the page tests' does.
const profile = mkdtempSync(join(tmpdir(), "chromium-"))
const chromium = spawn(
  process.env.CHROME_PATH ?? "chromium",
  ["--headless", "--remote-debugging-pipe", `--user-data-dir=${profile}`, "--mute-audio"]
    .concat(process.env.STET_NO_BROWSER_SANDBOX === "1" ? ["--no-sandbox"] : []),
  { stdio: ["ignore", "ignore", "ignore", "pipe", "pipe"] },
)

const answers = new Map()
let last_id = 0, unread = ""
chromium.stdio[4].setEncoding("utf8").on("data", text => {
  const messages = (unread + text).split("\0")
  unread = messages.pop()
  for (const message of messages.map(it => JSON.parse(it))) answers.get(message.id)?.(message)
})

async function send(method, params = {}, sessionId = undefined) {
  const id = ++last_id
  chromium.stdio[3].write(JSON.stringify({ id, method, params, sessionId }) + "\0")
  const { result, error } = await new Promise(resolve => answers.set(id, resolve))
  if (error) throw new Error(`${method}: ${error.message}`)
  return result
}

// This runs in each page before the game does. The game's clock then stands still, except that
// `run_until` moves it on by a tenth of a second a frame, so a drop can be aimed on any machine.
function prepare_page() {
  const request_frame = requestAnimationFrame
  let now = 0
  window.requestAnimationFrame = draw => request_frame(() => draw(now))
  window.next_frame = () => new Promise(resolve => request_frame(() => setTimeout(resolve)))
  window.run_until = async selector => {
    for (let frames = 0; await next_frame(), !document.querySelector(selector); frames++) {
      if (frames === 600) throw new Error(`there was never a ${selector}`)
      now += 100
    }
  }
  addEventListener("pageshow", event => window.was_kept = event.persisted)
  addEventListener("beforeunload", () => window.is_leaving = true)
  addEventListener("pagehide", () => window.is_leaving = false)
}

class Tab {
  constructor(browser) { this.browser = browser }

  async open() {
    this.target = await send("Target.createTarget", { url: "about:blank", ...this.browser })
    this.session = await send("Target.attachToTarget", { ...this.target, flatten: true })
    await this.send("Page.enable")
    await this.send("Page.addScriptToEvaluateOnNewDocument", { source: `(${prepare_page})()` })
    await this.resize(800, 560)
  }

  close() { return send("Target.closeTarget", this.target) }
  send(method, params) { return send(method, params, this.session.sessionId) }

  resize(width, height) {
    const metrics = { width, height, deviceScaleFactor: 1, mobile: false }
    return this.send("Emulation.setDeviceMetricsOverride", metrics)
  }

  // Runs a function in the page, and gives its answer.
  async run(code, ...values) {
    const expression = `(${code})(...${JSON.stringify(values)})`
    const { result, exceptionDetails: thrown } =
      await this.send("Runtime.evaluate", { expression, awaitPromise: true, returnByValue: true })
    if (thrown) throw new Error(thrown.exception.description)
    return result.value
  }

  // Waits until a page is drawn and isn't on its way out. One that has just gone gives no answer.
  async settle() {
    const is_settled = async () => {
      await next_frame()
      return !window.is_leaving && document.querySelector(".stage") !== null
    }
    for (const start = Date.now(); Date.now() - start < 60_000; await sleep(20)) {
      if (await Promise.race([this.run(is_settled).catch(() => false), sleep(1000)])) return
    }
    throw new Error("the game was never shown")
  }

  async navigate(method, params) {
    await this.run(() => { window.is_leaving = true })
    await this.send(method, params)
    await this.settle()
  }

  visit(address) { return this.navigate("Page.navigate", { url: origin + address }) }
  reload() { return this.navigate("Page.reload") }
  async back() { await this.navigate("Page.navigateToHistoryEntry", await this.entry_at(-1)) }
  async forward() { await this.navigate("Page.navigateToHistoryEntry", await this.entry_at(1)) }

  // The game's page that's this many steps ahead in the history, if there is one.
  async entry_at(steps) {
    const { currentIndex, entries } = await this.send("Page.getNavigationHistory")
    const entry = entries[currentIndex + steps]
    return entry?.url.startsWith(origin) ? { entryId: entry.id } : null
  }

  async press(key) {
    const event = { key, text: key, windowsVirtualKeyCode: key.toUpperCase().charCodeAt(0) }
    await this.send("Input.dispatchKeyEvent", { type: "keyDown", ...event })
    await this.send("Input.dispatchKeyEvent", { type: "keyUp", ...event })
  }

  // Presses the button with these words, as a screen reader would.
  choose(words) {
    return this.run(async words => {
      const buttons = [...document.querySelectorAll("button")]
      buttons.find(button => button.textContent.includes(words)).click()
      await next_frame()
    }, words)
  }

  run_until(selector) { return this.run(selector => run_until(selector), selector) }

  // Drops the container, and waits until the crane is at rest or she's loaded.
  async drop() {
    await this.press(" ")
    await this.run_until("main:has(.marker), main:not(:has(.carried))")
  }

  async drop_at(...columns) {
    for (const column of columns) {
      await this.run_until(`.marker[x="${column * 60}"]`)
      await this.drop()
    }
  }

  texts(selector) {
    return this.run(async selector => {
      await next_frame()
      return [...document.querySelectorAll(selector)].map(element => element.textContent)
    }, selector)
  }
}

const tests = []
export function test(title, steps) { tests.push({ title, steps }) }

// Each test gets a tab in a browser that has nothing saved.
export async function run_tests() {
  for (const { title, steps } of tests) {
    const browser = await send("Target.createBrowserContext")
    const tab = new Tab(browser)
    try {
      await tab.open()
      await steps(tab)
      console.log(`passed: ${title}`)
    } catch (error) {
      console.log(`FAILED: ${title}\n${error.stack}`)
      process.exitCode = 1
    }
    await send("Target.disposeBrowserContext", browser)
  }

  send("Browser.close")
  await once(chromium, "exit")
  rmSync(profile, { recursive: true, maxRetries: 10 })
  server.close()
  server.closeAllConnections()
}
