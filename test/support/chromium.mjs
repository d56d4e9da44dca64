// Opens the built site in Chromium, for what a page test can't do, such as hear the live speaker.
import { spawn } from "node:child_process"
import { once } from "node:events"
import { mkdtemp, readFile, rm } from "node:fs/promises"
import { createServer } from "node:http"
import { tmpdir } from "node:os"
import { extname, join } from "node:path"
import { inputDevices } from "./input.mjs"

const contentTypes = { ".html": "text/html", ".js": "text/javascript", ".svg": "image/svg+xml" }
const timeLimitMs = 120_000

// Gives `steps` a tab on the page, in a new browser. `prepare` runs there before the page does.
// `steps` also gets a function that kills the browser, starts it again and gives a new tab.
export async function withPage(prepare, steps) {
  const server = createServer(serveSite).listen(0, "127.0.0.1")
  await once(server, "listening")
  const profile = await mkdtemp(join(tmpdir(), "twins-"))
  let browser, closed

  async function start() {
    browser = launch(profile)
    closed = new Promise(resolve => browser.on("close", resolve))
    const tab = await newTab(connect(browser))
    await tab.send("Page.enable")
    await tab.send("Page.addScriptToEvaluateOnNewDocument", { source: `(${prepare})()` })
    await tab.send("Page.navigate", { url: `http://127.0.0.1:${server.address().port}/` })
    await tab.until(() => document.querySelector(".walker") != null)
    return tab
  }

  // This kills the browser's whole group, or the process that keeps its storage would finish up.
  async function crash() {
    process.kill(-browser.pid, "SIGKILL")
    await closed
    return start()
  }

  try {
    return await steps(await start(), crash)
  } finally {
    browser.kill()
    await closed
    server.close()
    await rm(profile, { recursive: true, force: true, maxRetries: 10 })
  }
}

async function serveSite(request, response) {
  const { pathname } = new URL(request.url, "http://127.0.0.1")
  const file = join(process.env.SITE, pathname == "/" ? "index.html" : pathname)
  const body = await readFile(file).catch(() => null)
  response.writeHead(body ? 200 : 404, { "content-type": contentTypes[extname(file)] ?? "" })
  response.end(body)
}

function launch(profile) {
  const flags = [
    "--headless",
    "--remote-debugging-pipe",
    `--user-data-dir=${profile}`,
    "--window-size=1280,1200",
    "--disable-background-networking",
    "--mute-audio",
    "--autoplay-policy=document-user-activation-required",
  ]
  if (process.env.STET_NO_BROWSER_SANDBOX) flags.push("--no-sandbox")

  return spawn(process.env.CHROME_PATH || "chromium", flags, {
    stdio: ["ignore", "ignore", "ignore", "pipe", "pipe"],
    timeout: timeLimitMs,
    detached: true,
  })
}

// Gives a function that sends a DevTools command, and waits for its answer.
function connect(browser) {
  const [, , , commands, answers] = browser.stdio
  const waiting = new Map()
  const ended = once(browser, "close").then(() => ({ error: { message: "Chromium has ended" } }))
  let unread = ""
  answers.setEncoding("utf8").on("data", text => {
    const messages = (unread + text).split("\0")
    unread = messages.pop()
    for (const answer of messages.map(it => JSON.parse(it))) waiting.get(answer.id)?.(answer)
  })

  return async (method, params = {}, sessionId) => {
    const id = waiting.size + 1
    const answer = new Promise(resolve => waiting.set(id, resolve))
    commands.write(JSON.stringify({ id, method, params, sessionId }) + "\0")
    const { result, error } = await Promise.race([answer, ended])
    if (error) throw new Error(`${method}: ${error.message}`)
    return result
  }
}

async function newTab(command) {
  const { targetId } = await command("Target.createTarget", { url: "about:blank" })
  const { sessionId } = await command("Target.attachToTarget", { targetId, flatten: true })
  const send = (method, params) => command(method, params, sessionId)
  const { mouse, finger, pressKey } = inputDevices(send)

  // Calls a function in the page. The browser doesn't take that for a person's gesture.
  async function run(inPage, ...args) {
    const { result, exceptionDetails } = await send("Runtime.evaluate", {
      expression: `(${inPage})(...${JSON.stringify(args)})`,
      awaitPromise: true,
      returnByValue: true,
    })
    if (exceptionDetails) throw new Error(result.description)
    return result.value
  }

  async function until(condition, ...args) {
    const deadline = Date.now() + 30_000
    while (!(await run(condition, ...args))) {
      if (Date.now() > deadline) throw new Error(`This never came true: ${condition}`)
      await new Promise(resolve => setTimeout(resolve, 20))
    }
  }

  // `across` and `down` are fractions of the element's width and height.
  async function pointIn(selector, across = 0.5, down = 0.5) {
    const measure = it => document.querySelector(it).getBoundingClientRect().toJSON()
    const box = await run(measure, selector)
    return { x: box.x + box.width * across, y: box.y + box.height * down }
  }

  async function click(selector, across = 0.5) {
    const point = await pointIn(selector, across)
    await mouse.press(point)
    await mouse.release(point)
  }

  const nextFrame = () => run(() => new Promise(resolve => requestAnimationFrame(() => setTimeout(resolve))))

  // The page hears of a new size with its next frame.
  async function resize(width, height) {
    const metrics = { width, height, deviceScaleFactor: 1, mobile: false }
    await send("Emulation.setDeviceMetricsOverride", metrics)
    await nextFrame()
  }

  return { send, run, until, nextFrame, resize, pointIn, click, mouse, finger, pressKey }
}
