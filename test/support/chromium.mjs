// Shows the built site in Chromium, for scripts that need what a page test doesn't have: its
// styles, a real host, and the earlier visits that a browser keeps for Back and Forward.
import assert from "node:assert/strict"
import { spawn } from "node:child_process"
import { once } from "node:events"
import { mkdtempSync, readFileSync, rmSync } from "node:fs"
import { createServer } from "node:http"
import { tmpdir } from "node:os"
import { extname, join } from "node:path"
import { setTimeout as sleep } from "node:timers/promises"

const { SITE, CHROME, CHROME_PATH } = process.env

let folder = "/"

// From now on, the site is served in this folder and nowhere else. Returns its address.
export function serve_in(path) {
  folder = path
  return new URL(path, game_address).href
}

const server = createServer((request, response) => {
  if (request.url === "/other") {
    return response.writeHead(200, { "content-type": "text/html" }).end("<h1>Another page</h1>")
  }

  if (!request.url.startsWith(folder)) return response.writeHead(404).end()
  const file = request.url.slice(folder.length) || "index.html"
  const type = { ".html": "text/html", ".js": "text/javascript", ".css": "text/css" }[extname(file)]
  if (!type) return response.writeHead(404).end()
  response.writeHead(200, { "content-type": type }).end(readFileSync(join(SITE, file)))
}).listen(0, "127.0.0.1").unref()
await once(server, "listening")

export const game_address = `http://127.0.0.1:${server.address().port}/`
export const another_site = `http://localhost:${server.address().port}/other`
export const neighbor = `${game_address}other`

const profile = mkdtempSync(join(tmpdir(), "pantry-"))
const chromium = spawn(
  CHROME ?? CHROME_PATH ?? "chromium",
  [
    "--headless", "--no-sandbox", "--remote-debugging-pipe", `--user-data-dir=${profile}`,
    // It has a laptop's mouse, and no transitions to wait for.
    "--blink-settings=primaryHoverType=2,availableHoverTypes=2,primaryPointerType=4",
    "--force-prefers-reduced-motion",
  ],
  { stdio: ["ignore", "ignore", "pipe", "pipe", "pipe"], timeout: 300_000 },
)

// Chromium's helpers share this stream, so it closes once none of them is using the profile.
const has_closed = once(chromium.stderr.resume(), "close")

const awaited = []
let unread = ""
chromium.stdio[4].setEncoding("utf8").on("data", text => {
  const messages = (unread + text).split("\0")
  unread = messages.pop()
  for (const message of messages.map(it => JSON.parse(it))) awaited[message.id]?.(message)
})

async function send(method, params, sessionId) {
  const reply = await new Promise(resolve => {
    const id = awaited.push(resolve) - 1
    chromium.stdio[3].write(JSON.stringify({ id, method, params, sessionId }) + "\0")
  })

  assert.ifError(reply.error ?? reply.result.exceptionDetails)
  return reply.result
}

export async function close_chromium() {
  chromium.kill()
  await has_closed
  server.closeAllConnections()
  rmSync(profile, { recursive: true })
}

// Opens a tab of 1280 by 720, with no page in it. It has its own window, so that it hides no other.
export async function open_blank_tab() {
  const { targetId } = await send("Target.createTarget", { url: "about:blank", newWindow: true })
  const { sessionId } = await send("Target.attachToTarget", { targetId, flatten: true })
  const tell = (method, params) => send(method, params, sessionId)
  const call = (code, args) => `(${code})(...${JSON.stringify(args)})`

  const tab = {
    // Runs a function in the page.
    async run(code, ...args) {
      const expression = call(code, args)
      return (await tell("Runtime.evaluate", { expression, returnByValue: true })).result.value
    },

    async until(code, ...args) {
      const deadline = Date.now() + 60_000

      // A page that's being replaced can't run anything.
      while (!await tab.run(code, ...args).catch(() => false)) {
        assert(Date.now() < deadline, `this never came true: ${call(code, args)}`)
        await sleep(50)
      }
    },

    // Runs a function ahead of the scripts of each page that's loaded from now on.
    prepare: (code, ...args) => (
      tell("Page.addScriptToEvaluateOnNewDocument", { source: call(code, args) })
    ),

    visit: url => navigate("Page.navigate", { url }),
    reload: () => navigate("Page.reload"),
    back: () => go(-1),
    forward: () => go(1),
    go,
    close: () => send("Target.closeTarget", { targetId }),

    move_mouse: point => tell("Input.dispatchMouseEvent", { type: "mouseMoved", ...point }),

    async click(point) {
      for (const type of ["mousePressed", "mouseReleased"]) {
        await tell("Input.dispatchMouseEvent", { type, ...point, button: "left", clickCount: 1 })
      }
    },

    async press_enter() {
      await tell("Input.dispatchKeyEvent", { type: "keyDown", key: "Enter", text: "\r" })
      await tell("Input.dispatchKeyEvent", { type: "keyUp", key: "Enter" })
    },
  }

  async function navigate(method, params) {
    await tab.run(() => { window.is_left = true })
    await tell(method, params)
    await tab.until(() => !window.is_left && !!document.querySelector("h1"))
  }

  async function go(step) {
    const { entries, currentIndex } = await tell("Page.getNavigationHistory")
    await navigate("Page.navigateToHistoryEntry", { entryId: entries[currentIndex + step].id })
  }

  await tell("Page.enable")
  await tell("Emulation.setDeviceMetricsOverride", {
    width: 1280, height: 720, deviceScaleFactor: 1, mobile: false,
  })

  await tab.prepare(() => addEventListener("pageshow", event => {
    window.is_left = false
    window.was_kept = event.persisted
  }))

  return tab
}
