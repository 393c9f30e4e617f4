// Opens the built site in Chromium, with a mouse whose buttons work separately and with frames that
// only pass when they're asked for.
import { spawn } from "node:child_process"
import { mkdtempSync, readFileSync, rmSync } from "node:fs"
import { createServer } from "node:http"
import { tmpdir } from "node:os"
import { extname, join } from "node:path"

const types = { ".html": "text/html", ".js": "text/javascript", ".css": "text/css" }
const masks = { left: 1, right: 2, middle: 4 }

// This runs in the page.
function holdFrames() {
  let waiting = [], now = 0
  window.requestAnimationFrame = callback => waiting.push(callback)
  window.passFrames = async count => {
    for (let frame = 0; frame < count; frame++) {
      now += 100
      for (const callback of waiting.splice(0)) callback(now)
      await scheduler.yield()
    }
  }
}

function serveSite() {
  const server = createServer((request, response) => {
    const file = join(process.env.SITE, request.url === "/" ? "index.html" : request.url)
    try {
      const body = readFileSync(file)
      response.writeHead(200, { "content-type": types[extname(file)] ?? "text/plain" }).end(body)
    } catch {
      response.writeHead(404).end()
    }
  })

  return new Promise(resolve => server.listen(0, "127.0.0.1", () => resolve(server)))
}

// Returns a function that sends one command of the DevTools protocol, and gives its result.
function connect(chromium) {
  const pending = new Map()
  let unread = "", lastId = 0
  chromium.stdio[4].setEncoding("utf8").on("data", text => {
    const messages = (unread + text).split("\0")
    unread = messages.pop()
    for (const message of messages.map(JSON.parse)) pending.get(message.id)?.(message)
  })

  return (method, params = {}, sessionId) => new Promise((resolve, reject) => {
    pending.set(++lastId, ({ result, error }) => error ? reject(Error(error.message)) : resolve(result))
    chromium.stdio[3].write(JSON.stringify({ id: lastId, method, params, sessionId }) + "\0")
  })
}

async function openTab(sendToBrowser, url) {
  const { targetId } = await sendToBrowser("Target.createTarget", { url: "about:blank" })
  const { sessionId } = await sendToBrowser("Target.attachToTarget", { targetId, flatten: true })
  const send = (method, params) => sendToBrowser(method, params, sessionId)
  const run = async expression => {
    const answer = await send("Runtime.evaluate", { expression, awaitPromise: true, returnByValue: true })
    if (answer.exceptionDetails) throw Error(`${expression}: ${answer.result.description}`)
    return answer.result.value
  }

  // The stage is then 800 pixels square.
  await send("Emulation.setDeviceMetricsOverride", { width: 1136, height: 800, deviceScaleFactor: 1, mobile: false })
  await send("Page.enable")
  await send("Page.addScriptToEvaluateOnNewDocument", { source: `(${holdFrames})()` })
  await send("Page.navigate", { url })
  while (!await run(`document.querySelector("#ring") !== null`)) {}

  let x = 0, y = 0, buttons = 0
  const mouse = (type, button) =>
    send("Input.dispatchMouseEvent", { type, x, y, button, buttons, clickCount: type === "mouseMoved" ? 0 : 1 })
  const wait = seconds => run(`passFrames(${Math.round(seconds * 10)})`)
  return {
    run,
    wait,
    text: selector => run(`document.querySelector("${selector}").innerText`),
    async click(label) {
      await run(`[...document.querySelectorAll("button")].find(it => it.innerText.trim() === "${label}").click()`)
      await wait(0.1)
    },
    move(place) {
      [x, y] = place
      return mouse("mouseMoved", Object.keys(masks).find(button => buttons & masks[button]) ?? "none")
    },
    down(button) {
      buttons |= masks[button]
      return mouse("mousePressed", button)
    },
    up(button) {
      buttons &= ~masks[button]
      return mouse("mouseReleased", button)
    },
    close: () => sendToBrowser("Target.closeTarget", { targetId }),
  }
}

// Gives `steps` a function that opens the page in a new tab.
export async function withChromium(steps) {
  const server = await serveSite()
  const profile = mkdtempSync(join(tmpdir(), "big-top-"))
  const flags = ["--headless", "--no-sandbox", "--remote-debugging-pipe", `--user-data-dir=${profile}`]
  const chromium = spawn(process.env.CHROME_PATH ?? "chromium", flags, {
    stdio: ["ignore", "ignore", "ignore", "pipe", "pipe"],
    timeout: 300_000,
  })

  // With the server gone, Node ends with a failure if a step is still waiting.
  const closed = new Promise(resolve => chromium.on("close", () => server.close(resolve)))
  const send = connect(chromium)
  try {
    await steps(() => openTab(send, `http://127.0.0.1:${server.address().port}/`))
  } finally {
    send("Browser.close")
    await closed
    rmSync(profile, { recursive: true, force: true, maxRetries: 5 })
  }
}
