#!/usr/bin/env node
// Every picture comes back as it was when the browser's graphics restart, which a page test can't
// make them do.
import assert from "node:assert/strict"
import { setTimeout as sleep } from "node:timers/promises"
import { inChromium } from "./chromium.mjs"

// Only a canvas that's on the GPU is lost, so these give the browser one that's drawn in software.
const onGpu = [
  "--use-gl=angle", "--use-angle=swiftshader", "--enable-unsafe-swiftshader",
  "--ignore-gpu-blocklist", "--enable-gpu-rasterization", "--disable-gpu-process-crash-limit",
]

// This runs in the page. It notes every canvas as it is now, whatever it's for.
function notePictures() {
  const pixelsOf = canvas => {
    const { width, height } = canvas
    const pen = new OffscreenCanvas(width, height).getContext("2d", { willReadFrequently: true })
    pen.drawImage(canvas, 0, 0)
    return new Uint32Array(pen.getImageData(0, 0, width, height).data.buffer)
  }

  // Chromium doesn't always smooth an edge in the same way, so a pixel counts if it isn't on one.
  const hasChanged = ([canvas, before]) => {
    const around = [-1, 0, 1].flatMap(down => [-1, 0, 1].map(across => down * canvas.width + across))
    return pixelsOf(canvas).some((color, at) =>
      color !== before[at] && around.every(step => before[at + step] === before[at]))
  }

  const noted = [...document.querySelectorAll("canvas")].map(canvas => [canvas, pixelsOf(canvas)])
  window.countChanged = () => noted.filter(hasChanged).length
  window.hasRestarted = false
  addEventListener("contextrestored", () => hasRestarted = true, { capture: true })
  return noted.length
}

async function noteDriedPictures(tab) {
  const count = await tab.ask(notePictures)
  await sleep(1000)
  return await tab.ask(() => countChanged()) === 0 ? count : noteDriedPictures(tab)
}

// `meanwhile` is done just as the graphics go, and has to end on the page that it began with.
async function expectAllBack(browser, tab, where, meanwhile = () => {}) {
  const count = await noteDriedPictures(tab)
  await browser.send("Browser.crashGpuProcess")
  await meanwhile()
  await tab.until(() => hasRestarted)
  const deadline = Date.now() + 30_000
  let changed
  do changed = await tab.ask(() => countChanged())
  while (changed > 0 && Date.now() < deadline)
  assert.equal(changed, 0, `${where}, ${changed} of ${count} pictures didn't come back`)
}

await inChromium(onGpu, async browser => {
  const tab = await browser.openTab({ width: 1366, height: 768 })
  await tab.draw("401237bfedc89a65")
  await tab.until(() => document.querySelector(".reader") !== null)
  await expectAllBack(browser, tab, "with a finished page's strip open")

  await tab.click(".reader .primary")
  await sleep(1000)
  await tab.draw("37bfedc840")
  assert.equal(await tab.trail(), "37bfedc840")
  await expectAllBack(browser, tab, "with nothing open")
  await expectAllBack(browser, tab, "while panels are being inked", () => tab.draw("840"))

  await tab.click(".opener")
  await tab.until(() => document.querySelectorAll(".scrapbook canvas").length === 16)
  await expectAllBack(browser, tab, "with the scrapbook open")
})
