// Serves the built site, and drives Chromium through its DevTools pipe.
import { spawn } from "node:child_process"
import { once } from "node:events"
import { mkdtemp, readFile, rm } from "node:fs/promises"
import { createServer } from "node:http"
import { tmpdir } from "node:os"
import { extname, join } from "node:path"

const types = { ".html": "text/html", ".js": "text/javascript", ".css": "text/css" }

function serve(site) {
  return createServer(async (request, response) => {
    const path = new URL(request.url, "http://127.0.0.1").pathname.replace(/\/$/, "/index.html")
    const body = await readFile(join(site, path)).catch(() => null)
    response.writeHead(body ? 200 : 404, { "content-type": types[extname(path)] ?? "text/plain" })
    response.end(body)
  }).listen(0, "127.0.0.1")
}

// Returns a function that sends one command, and resolves to its result.
function connect(chromium) {
  const waiting = new Map()
  let count = 0, unread = ""
  chromium.stdio[4].setEncoding("utf8").on("data", text => {
    const messages = (unread + text).split("\0")
    unread = messages.pop()
    for (const message of messages.map(line => JSON.parse(line))) waiting.get(message.id)?.(message)
  })

  return async (method, params = {}, sessionId) => {
    const id = ++count
    chromium.stdio[3].write(JSON.stringify({ id, method, params, sessionId }) + "\0")
    const { result, error } = await new Promise(resolve => waiting.set(id, resolve))
    waiting.delete(id)
    if (error) throw new Error(`${method}: ${error.message}`)
    return result
  }
}

// Calls `use` with a function that opens a tab in a fresh browser, and one that kills Chromium and
// starts it again. Only a tab that `isKept` has its storage on disk, and finds it there afterward.
export async function withChromium(use) {
  const server = serve(process.env.SITE)
  await once(server, "listening")
  const profile = await mkdtemp(join(tmpdir(), "soft-strut-"))
  const flags = ["--headless", "--disable-gpu", "--remote-debugging-pipe", `--user-data-dir=${profile}`]

  // Stet's own tests go by the same variable.
  if (process.env.STET_NO_BROWSER_SANDBOX === "1") flags.push("--no-sandbox")
  const program = process.env.CHROME_PATH ?? process.env.CHROME ?? "chromium"
  let chromium, send
  function start() {
    chromium = spawn(program, flags, { stdio: ["ignore", "ignore", "ignore", "pipe", "pipe"], detached: true })
    send = connect(chromium)
  }

  // Its whole group of processes goes at once, so that none of them can save anything.
  async function killAndRestart() {
    process.kill(-chromium.pid, "SIGKILL")
    await once(chromium, "exit")
    start()
  }

  async function openTab({ isKept = false } = {}) {
    const { browserContextId } = isKept ? {} : await send("Target.createBrowserContext")
    const { targetId } = await send("Target.createTarget", { url: "about:blank", browserContextId })
    const { sessionId } = await send("Target.attachToTarget", { targetId, flatten: true })
    const command = (method, params) => send(method, params, sessionId)
    return {
      command,
      close: () => send("Target.disposeBrowserContext", { browserContextId }),
      visit: address => command("Page.navigate", { url: `http://127.0.0.1:${server.address().port}${address}` }),

      // Runs a function in the page, where it can use only its arguments.
      async run(code, ...values) {
        const expression = `(${code})(...${JSON.stringify(values)})`
        const { result, exceptionDetails } =
          await command("Runtime.evaluate", { expression, awaitPromise: true, returnByValue: true })
        if (exceptionDetails) throw new Error(exceptionDetails.exception.description)
        return result.value
      },
    }
  }

  start()
  try {
    await use(openTab, killAndRestart)
  } finally {
    send("Browser.close")
    await once(chromium, "exit")
    server.close()
    await rm(profile, { recursive: true, force: true, maxRetries: 5 })
  }
}
