// Drives the built page in Chromium, for what a page test can't do: force colors, and read pixels.
import { spawn } from "node:child_process"
import { once } from "node:events"
import fs from "node:fs"
import http from "node:http"
import os from "node:os"
import path from "node:path"

const types = { ".html": "text/html", ".js": "text/javascript", ".css": "text/css" }

function serve(request, response) {
  const name = new URL(request.url, "http://site").pathname
  const file = path.join(process.env.SITE, name == "/" ? "index.html" : name)
  if (!fs.existsSync(file)) return response.writeHead(404).end()
  response.writeHead(200, { "content-type": types[path.extname(file)] ?? "application/octet-stream" })
  response.end(fs.readFileSync(file))
}

// Returns a function that sends Chromium one command of its protocol, and waits for the result.
function connect(browser) {
  const waiting = new Map()
  let unread = ""
  browser.stdio[4].setEncoding("utf8").on("data", chunk => {
    const messages = chunk.split("\0")
    messages[0] = unread + messages[0]
    unread = messages.pop()
    for (const message of messages.map(it => JSON.parse(it))) waiting.get(message.id)?.(message)
  })

  return (method, params, sessionId) => new Promise((resolve, reject) => {
    const id = waiting.size + 1
    waiting.set(id, reply => reply.error ? reject(new Error(reply.error.message)) : resolve(reply.result))
    browser.stdio[3].write(JSON.stringify({ id, method, params, sessionId }) + "\0")
  })
}

function makeTab(send, origin) {
  // Calls a function inside the page.
  async function run(code, ...values) {
    const expression = `(${code})(...${JSON.stringify(values)})`
    const reply = await send("Runtime.evaluate", { expression, returnByValue: true, awaitPromise: true })
    if (reply.exceptionDetails) throw new Error(reply.exceptionDetails.exception.description)
    return reply.result.value
  }

  // The window is tall enough for one picture to have the whole drawing.
  async function open(query, { theme, width }) {
    const media = { "forced-colors": "active", "prefers-color-scheme": theme, "prefers-reduced-motion": "reduce" }
    const features = Object.entries(media).map(([name, value]) => ({ name, value }))
    await send("Emulation.setEmulatedMedia", { features })
    await send("Emulation.setDeviceMetricsOverride", { width, height: 2400, deviceScaleFactor: 1, mobile: false })
    await send("Page.navigate", { url: `${origin}/?${query}` })
    while (!await run(() => document.querySelector(".legend") != null)) {
      await new Promise(resolve => setTimeout(resolve, 50))
    }
  }

  // Returns a function that gives the [red, green, blue] of any pixel of the window.
  async function photograph() {
    const { data } = await send("Page.captureScreenshot", { optimizeForSpeed: true })
    const [width, encoded] = await run(async png => {
      const picture = await createImageBitmap(new Blob([Uint8Array.from(atob(png), it => it.charCodeAt(0))]))
      const pen = new OffscreenCanvas(picture.width, picture.height).getContext("2d")
      pen.drawImage(picture, 0, 0)
      const reader = new FileReader()
      reader.readAsDataURL(new Blob([pen.getImageData(0, 0, picture.width, picture.height).data]))
      await new Promise(resolve => { reader.onload = resolve })
      return [picture.width, reader.result.split(",")[1]]
    }, data)

    const bytes = Buffer.from(encoded, "base64")
    return (x, y) => [0, 1, 2].map(channel => bytes[(y * width + x) * 4 + channel])
  }

  return { run, open, photograph }
}

export async function withTab(use) {
  const server = http.createServer(serve).listen(0, "127.0.0.1")
  await once(server, "listening")
  const profile = fs.mkdtempSync(path.join(os.tmpdir(), "chromium-"))
  const flags = ["--headless", "--remote-debugging-pipe", `--user-data-dir=${profile}`]
  if (process.env.STET_NO_BROWSER_SANDBOX) flags.push("--no-sandbox")
  const program = process.env.CHROME ?? process.env.CHROME_PATH ?? "chromium"
  const browser = spawn(program, flags, { stdio: ["ignore", "ignore", "ignore", "pipe", "pipe"], timeout: 300_000 })
  const ended = once(browser, "exit")
  const send = connect(browser)

  async function useNewTab() {
    const { targetId } = await send("Target.createTarget", { url: "about:blank" })
    const { sessionId } = await send("Target.attachToTarget", { targetId, flatten: true })
    await use(makeTab((method, params) => send(method, params, sessionId), `http://127.0.0.1:${server.address().port}`))
  }

  try {
    await Promise.race([useNewTab(), ended.then(() => { throw new Error("Chromium ended early") })])
  } finally {
    browser.kill()
    await ended
    server.close()

    // The helpers that Chromium started may still be writing. Only this form looks for new files as it retries.
    await fs.promises.rm(profile, { recursive: true, force: true, maxRetries: 10 })
  }
}
