// Drives the built site in Chromium, on the real clock. Stet's page tests can't show a slow page,
// since their clock stands still while it works.
import { spawn, spawnSync } from "node:child_process"
import { once } from "node:events"
import { mkdtempSync, readFileSync, rmSync, writeFileSync } from "node:fs"
import { createServer } from "node:http"
import { tmpdir } from "node:os"
import { extname, join } from "node:path"
import { setTimeout as sleep } from "node:timers/promises"

const { CHROME, CHROME_PATH, SITE, SKIP_FILE } = process.env
const types = { ".html": "text/html", ".js": "text/javascript", ".css": "text/css", ".svg": "image/svg+xml" }
const keys = {
  enter: { key: "Enter", code: "Enter", windowsVirtualKeyCode: 13, text: "\r" },
  space: { key: " ", code: "Space", windowsVirtualKeyCode: 32, text: " " },
  left: { key: "ArrowLeft", code: "ArrowLeft", windowsVirtualKeyCode: 37 },
  right: { key: "ArrowRight", code: "ArrowRight", windowsVirtualKeyCode: 39 },
}

function serve() {
  return createServer((request, response) => {
    const path = new URL(request.url, "http://localhost").pathname.replace(/^\/$/, "/index.html")
    try {
      const body = readFileSync(join(SITE, path))
      response.writeHead(200, { "content-type": types[extname(path)] ?? "text/plain" }).end(body)
    } catch {
      response.writeHead(404).end()
    }
  }).listen(0, "127.0.0.1").unref()
}

// Returns a function that sends one command of Chromium's protocol.
function connect(browser) {
  const waiting = new Map()
  let count = 0, unread = ""
  browser.stdio[4].setEncoding("utf8").on("data", text => {
    const messages = (unread + text).split("\0")
    unread = messages.pop()
    for (const message of messages.map(it => JSON.parse(it))) waiting.get(message.id)?.(message)
  })

  return (method, params, sessionId) => new Promise((resolve, reject) => {
    waiting.set(++count, ({ result, error }) => error ? reject(new Error(error.message)) : resolve(result))
    browser.stdio[3].write(JSON.stringify({ id: count, method, params, sessionId }) + "\0")
  })
}

// Each click and key is stamped with `at`, in ms, as a mouse or a keyboard would stamp it. So a
// busy machine can't stretch the time between two of them.
function pageFor(send) {
  const page = {
    send,

    // Calls a function in the page.
    async run(action, ...values) {
      const expression = `(${action})(...${JSON.stringify(values)})`
      const reply = await send("Runtime.evaluate", { expression, returnByValue: true, awaitPromise: true })
      if (reply.exceptionDetails) throw new Error(reply.exceptionDetails.exception.description)
      return reply.result.value
    },

    texts: selector => page.run(it => [...document.querySelectorAll(it)].map(e => e.innerText), selector),
    drawn: () => page.run(() => new Promise(done => requestAnimationFrame(() => setTimeout(done)))),

    // Brings a button or a tab into sight, and returns its middle.
    find: (name, focuses = false) => page.run((name, focuses) => {
      const control = [...document.querySelectorAll("button, [role=tab]")]
        .find(it => (it.ariaLabel ?? it.innerText.trim()) === name)
      control.scrollIntoView({ block: "nearest", behavior: "instant" })
      if (focuses) control.focus()
      const box = control.getBoundingClientRect()
      return { x: box.x + box.width / 2, y: box.y + box.height / 2 }
    }, name, focuses),

    click: (point, at) => Promise.all(["mousePressed", "mouseReleased"].map(type =>
      send("Input.dispatchMouseEvent", { type, ...point, button: "left", clickCount: 1, timestamp: at / 1000 }))),

    async strike(name, at, hold = 0) {
      const key = keys[name] ?? { key: name, code: `Key${name.toUpperCase()}`, text: name }
      await send("Input.dispatchKeyEvent", { type: "keyDown", ...key, timestamp: at / 1000 })
      await send("Input.dispatchKeyEvent", { type: "keyUp", ...key, timestamp: (at + hold) / 1000 })
    },

    // Each key is held for 120 ms, 600 ms after the last. Only the stamps take that long.
    async type(text) {
      const start = Date.now()
      for (const [i, letter] of [...text].entries()) {
        await page.strike(letter === " " ? "space" : letter, start + i * 720, 120)
      }
    },

    // Clicks a second after the page has been drawn.
    async choose(name) {
      await page.drawn()
      await sleep(1000)
      await page.click(await page.find(name), Date.now())
      await page.drawn()
    },
  }

  return page
}

export async function withPage(test) {
  const program = [CHROME, CHROME_PATH, "chromium", "chromium-browser", "google-chrome"]
    .find(name => name && spawnSync(name, ["--version"]).status === 0)
  if (!program) return writeFileSync(SKIP_FILE, "Chromium wasn't found")

  const server = serve(), profile = mkdtempSync(join(tmpdir(), "profile-"))
  const flags = ["--headless", "--remote-debugging-pipe", "--window-size=1400,1000", `--user-data-dir=${profile}`]

  // Chromium has no sandbox for root, and it only opens our own page.
  if (process.getuid() === 0) flags.push("--no-sandbox")
  const stdio = ["ignore", "ignore", "ignore", "pipe", "pipe"]
  const browser = spawn(program, flags, { stdio, timeout: 10 * 60 * 1000 })
  const send = connect(browser), closed = once(browser, "close")
  try {
    const { targetId } = await send("Target.createTarget", { url: "about:blank" })
    const { sessionId } = await send("Target.attachToTarget", { targetId, flatten: true })
    const page = pageFor((method, params) => send(method, params, sessionId))
    await page.send("Page.navigate", { url: `http://127.0.0.1:${server.address().port}/` })
    while ((await page.texts("#typed:focus")).length === 0) await sleep(50)
    await test(page)
  } finally {
    send("Browser.close")
    await closed
    server.close()
    rmSync(profile, { recursive: true, maxRetries: 10 })
  }
}
