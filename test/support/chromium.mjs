// Serves the built site on the loopback address, and opens it in a headless Chromium.
import { spawn } from "node:child_process"
import { EventEmitter, once } from "node:events"
import { mkdtemp, readFile, rm } from "node:fs/promises"
import { createServer } from "node:http"
import { tmpdir } from "node:os"
import { extname, join } from "node:path"
import { addHelpers } from "./in_page.mjs"

const types = { ".html": "text/html", ".js": "text/javascript", ".svg": "image/svg+xml" }

async function serve(site, intercept) {
  const server = createServer(async (request, response) => {
    if (intercept(request, response)) return
    const { pathname } = new URL(request.url, "http://127.0.0.1")
    const file = join(site, pathname === "/" ? "index.html" : pathname)
    const body = await readFile(file).catch(() => null)
    response.writeHead(body ? 200 : 404, { "content-type": types[extname(file)] ?? "text/plain" })
    response.end(body)
  })
  await once(server.listen(0, "127.0.0.1"), "listening")
  return server
}

// Speaks the DevTools protocol, in which each message is JSON followed by a zero byte.
function connect(child) {
  const messages = new EventEmitter()
  let unread = ""
  let lastId = 0
  child.stdio[4].setEncoding("utf8").on("data", (text) => {
    const parts = text.split("\0")
    parts[0] = unread + parts[0]
    unread = parts.pop()
    for (const message of parts.map((part) => JSON.parse(part))) {
      messages.emit(String(message.id ?? message.method), message)
    }
  })

  async function send(method, params, sessionId) {
    const id = ++lastId
    child.stdio[3].write(JSON.stringify({ id, method, params, sessionId }) + "\0")
    const [{ result, error }] = await once(messages, String(id))
    if (error) throw new Error(`${method}: ${error.message}`)
    return result
  }

  return { messages, send }
}

// If `intercept(request, response)` returns true, the server leaves that request alone.
export async function launch(site, intercept = () => false) {
  const server = await serve(site, intercept)
  const profile = await mkdtemp(join(tmpdir(), "lake-"))
  const flags = ["--headless", "--remote-debugging-pipe", "--disable-background-networking"]

  // Chromium has no sandbox for root, as `stet help test all` says.
  if (process.env.STET_NO_BROWSER_SANDBOX || process.getuid?.() === 0) flags.push("--no-sandbox")
  const program = process.env.CHROME_PATH ?? process.env.CHROME ?? "chromium"
  const child = spawn(program, [...flags, `--user-data-dir=${profile}`], {
    stdio: ["ignore", "ignore", "ignore", "pipe", "pipe"],
  })
  const complain = (status) => {
    throw new Error(`Chromium ended early, with status ${status}`)
  }
  child.on("exit", complain)
  const { messages, send } = connect(child)
  await send("Browser.getVersion")

  // A blank tab, with nothing in storage.
  async function open() {
    const { browserContextId } = await send("Target.createBrowserContext")
    const { targetId } = await send("Target.createTarget", { url: "about:blank", browserContextId })
    const { sessionId } = await send("Target.attachToTarget", { targetId, flatten: true })
    await send("Page.enable", {}, sessionId)
    await send("Page.addScriptToEvaluateOnNewDocument", { source: `(${addHelpers})()` }, sessionId)

    return {
      send: (method, params) => send(method, params, sessionId),
      close: () => send("Target.disposeBrowserContext", { browserContextId }),

      async go(address) {
        const url = `http://127.0.0.1:${server.address().port}${address}`
        const arrival = once(messages, "Page.frameNavigated")
        await send("Page.navigate", { url }, sessionId)
        await arrival
      },

      // Returns what `inPage(argument)` gives in the page, where it can use in_page.mjs's helpers.
      async run(inPage, argument) {
        const expression = `(${inPage})(${JSON.stringify(argument)})`
        const call = { expression, awaitPromise: true, returnByValue: true }
        const { result, exceptionDetails } = await send("Runtime.evaluate", call, sessionId)
        if (exceptionDetails) throw new Error(exceptionDetails.exception.description)
        return result.value
      },
    }
  }

  return {
    open,

    // Opens the address with nothing in storage, and returns what `inPage(argument)` gives there.
    async visit(address, inPage, argument) {
      const tab = await open()
      await tab.go(address)
      return tab.run(inPage, argument).finally(tab.close)
    },

    async close() {
      child.off("exit", complain)
      send("Browser.close")
      await once(child, "exit")
      server.close()
      await rm(profile, { recursive: true, force: true, maxRetries: 10 })
    },
  }
}
