#!/usr/bin/env node
// Every picture comes back as it was when the browser's graphics restart, which a page test can't
// make them do.
import assert from "node:assert/strict"
import { createHash } from "node:crypto"
import { setTimeout as sleep } from "node:timers/promises"
import { inChromium } from "./chromium.mjs"

// Only a canvas that's on the GPU is lost, so these give the browser one that's drawn in software.
const onGpu = [
  "--use-gl=angle", "--use-angle=swiftshader", "--enable-unsafe-swiftshader",
  "--ignore-gpu-blocklist", "--enable-gpu-rasterization", "--disable-gpu-process-crash-limit",
]

// A digest of each canvas on the page, whatever it's for.
async function pictures(tab) {
  const all = await tab.ask(() => [...document.querySelectorAll("canvas")].map(it => it.toDataURL()))
  return all.map(picture => createHash("sha256").update(picture).digest("hex"))
}

async function expectAllBack(browser, tab) {
  // The ink has to dry first.
  let before = [], after = await pictures(tab)
  while (`${before}` !== `${after}`) {
    await sleep(1000)
    ;[before, after] = [after, await pictures(tab)]
  }

  await tab.ask(() => {
    window.restored = new Set()
    addEventListener("contextrestored", event => restored.add(event.target), { capture: true })
  })
  await browser.send("Browser.crashGpuProcess")
  await tab.until(count => restored.size === count, before.length)
  after = await pictures(tab)
  const changed = before.filter((picture, at) => picture !== after[at]).length
  assert.equal(changed, 0, `${changed} of ${before.length} pictures didn't come back as they were`)
}

await inChromium(onGpu, async browser => {
  const tab = await browser.openTab({ width: 1366, height: 768 })
  await tab.draw("401237bfedc89a65")
  await tab.until(() => document.querySelector(".reader") !== null)
  await tab.click(".reader .primary")
  await sleep(1000)
  await tab.draw("37bfedc840")
  assert.equal(await tab.trail(), "37bfedc840")
  await expectAllBack(browser, tab)
})
