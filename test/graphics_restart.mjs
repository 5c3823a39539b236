#!/usr/bin/env node
// Every picture comes back as it was when the browser's graphics restart, which a page test can't
// make them do.
import assert from "node:assert/strict"
import { createHash } from "node:crypto"
import { setTimeout as sleep } from "node:timers/promises"
import { inChromium } from "./chromium.mjs"

// Only a canvas that's on the GPU is lost, so these give the browser one that's drawn in software.
const onGpu = [
  "--use-gl=angle", "--use-angle=swiftshader", "--enable-unsafe-swiftshader",
  "--ignore-gpu-blocklist", "--enable-gpu-rasterization", "--disable-gpu-process-crash-limit",
]

// A digest of each canvas on the page, whatever it's for.
async function pictures(tab) {
  const all = await tab.ask(() => [...document.querySelectorAll("canvas")].map(it => it.toDataURL()))
  return all.map(picture => createHash("sha256").update(picture).digest("hex"))
}

async function driedPictures(tab) {
  const earlier = await pictures(tab)
  await sleep(1000)
  return `${await pictures(tab)}` === `${earlier}` ? earlier : driedPictures(tab)
}

// `meanwhile` is done just as the graphics go, and has to end on the page that it began with.
async function expectAllBack(browser, tab, where, meanwhile = () => {}) {
  const before = await driedPictures(tab)
  await tab.ask(() => {
    window.restored = new Set()
    addEventListener("contextrestored", event => restored.add(event.target), { capture: true })
  })
  await browser.send("Browser.crashGpuProcess")
  await meanwhile()
  await tab.until(() => restored.size > 0)
  const deadline = Date.now() + 20_000
  let changed
  do {
    const after = await pictures(tab)
    changed = before.filter((picture, at) => picture !== after[at]).length
  } while (changed > 0 && Date.now() < deadline)
  assert.equal(changed, 0, `${where}, ${changed} of ${before.length} pictures didn't come back`)
}

await inChromium(onGpu, async browser => {
  const tab = await browser.openTab({ width: 1366, height: 768 })
  await tab.draw("401237bfedc89a65")
  await tab.until(() => document.querySelector(".reader") !== null)
  await expectAllBack(browser, tab, "with a finished page's strip open")

  await tab.click(".reader .primary")
  await sleep(1000)
  await tab.draw("37bfedc840")
  assert.equal(await tab.trail(), "37bfedc840")
  await expectAllBack(browser, tab, "with nothing open")
  await expectAllBack(browser, tab, "while panels are being inked", () => tab.draw("840"))

  await tab.click(".opener")
  await tab.until(() => document.querySelectorAll(".scrapbook canvas").length === 16)
  await expectAllBack(browser, tab, "with the scrapbook open")
})
