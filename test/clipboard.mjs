#!/usr/bin/env node
// A link that the browser won't copy stays on show, in its usual spelling. A page test can't refuse
// the clipboard.
import assert from "node:assert/strict"
import { setTimeout as sleep } from "node:timers/promises"
import { inChromium } from "./chromium.mjs"

// The line after it is the button that dismisses it.
const message = () => document.querySelector(".toast")?.innerText.split("\n")[0]

await inChromium([], async ({ openTab }) => {
  const tab = await openTab({ width: 1366, height: 768 })
  await tab.visit("/?strip=01-401237BFEDC89A65")
  await tab.until(() => document.querySelector(".reader h2")?.textContent === "Top Billing")
  await tab.ask(() => {
    navigator.clipboard.writeText = () => Promise.reject(new DOMException("", "NotAllowedError"))
  })

  await tab.click(".reader .actions button:last-child")
  await tab.until(message)
  await sleep(10_000)
  const link = `${await tab.ask(() => location.origin)}/?strip=1-401237bfedc89a65`
  assert.equal(await tab.ask(message), `This browser wouldn't copy it. The link is ${link}`)
})
