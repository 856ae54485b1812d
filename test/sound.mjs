#!/usr/bin/env node
// Plays the built page in Chromium, with support/listener.js in it, which checks that the sound
// that comes out has the notes that the stage shows.
import { spawn } from "node:child_process"
import { once } from "node:events"
import { mkdtempSync, readFileSync, rmSync } from "node:fs"
import { createServer } from "node:http"
import { tmpdir } from "node:os"
import { join } from "node:path"
import { text } from "node:stream/consumers"

const { SITE, CHROME_PATH, STET_NO_BROWSER_SANDBOX } = process.env
const profile = mkdtempSync(join(tmpdir(), "kitten-"))
let report = "FAILED: Chromium ended before the page had reported"

function content(path) {
  if (path === "/listener.js") return readFileSync("test/support/listener.js")
  if (path !== "/") return readFileSync(join(SITE, path))
  const page = readFileSync(join(SITE, "index.html"), "utf8")
  return page.replace("<head>", `<head><script src="/listener.js"></script>`)
}

const server = createServer(async (request, response) => {
  if (request.method === "POST") {
    report = await text(request)
    browser.kill()
  } else if (request.url === "/" || request.url.endsWith(".js")) {
    response.setHeader("content-type", request.url === "/" ? "text/html" : "text/javascript")
    response.write(content(request.url))
  }
  response.end()
}).listen(0, "127.0.0.1")
await once(server, "listening")

const address = `http://127.0.0.1:${server.address().port}/`
const flags = ["--headless", "--remote-debugging-port=0", `--user-data-dir=${profile}`]
if (STET_NO_BROWSER_SANDBOX) flags.push("--no-sandbox")
const browser = spawn(CHROME_PATH ?? "chromium", [...flags, address], {
  stdio: "ignore",
  timeout: 180_000,
})

browser.on("close", () => {
  console.log(report)
  process.exitCode = report.startsWith("ok") ? 0 : 1
  server.closeAllConnections()
  server.close()
  rmSync(profile, { recursive: true, force: true, maxRetries: 10 })
})
