// Opens the built page in a browser whose workers may let it down.
import assert from "node:assert/strict"
import { launch } from "./chromium.mjs"

// The worker's script never comes, or isn't found, or the browser has no workers at all.
export const faults = ["stalled", "missing", "unsupported"]

export async function launchWithFaultyWorkers(site) {
  // The running visit's worker, and how often the page has asked for its script.
  let worker

  const browser = await launch(site, (request, response) => {
    if (request.headers["sec-fetch-dest"] !== "worker") return false
    worker.requests++
    if (worker.state === "missing") response.writeHead(404).end()
    return worker.state !== "working"
  })

  return {
    close: browser.close,

    // Like a plain browser's `visit`, with a worker whose state is "working" or one of the faults.
    async visit(state, address, inPage, argument) {
      worker = { state, requests: 0 }
      const tab = await browser.open()
      await tab.go(address)
      if (state === "unsupported") await tab.run(() => delete window.Worker)
      const result = await tab.run(inPage, argument).finally(tab.close)
      assert.equal(worker.requests > 0, state !== "unsupported", "the page asks for a worker just if there are any")
      return result
    },
  }
}
