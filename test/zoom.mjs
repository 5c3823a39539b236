#!/usr/bin/env node
// A pinch on the panels really zooms, and the zoomed panels can still be drawn on. A page test can't
// read the zoom.
import assert from "node:assert/strict"
import { setTimeout as sleep } from "node:timers/promises"
import { inChromium } from "./chromium.mjs"

const drawn = "37bfedc840"
const zoom = () => visualViewport.scale

async function touch(tab, type, ...fingers) {
  await tab.send("Input.dispatchTouchEvent", { type, touchPoints: fingers })
  await sleep(20)
}

// Before the second finger lands, the first slides this far within its panel.
async function pinch(tab, wobble) {
  const first = { ...await tab.middle("#cell-11"), id: 0 }
  const second = { ...await tab.middle("#cell-10"), id: 1 }
  await touch(tab, "touchStart", first)
  for (let step = 0; step < 5; step++) {
    first.x -= wobble / 5
    await touch(tab, "touchMove", first)
  }

  await touch(tab, "touchStart", first, second)
  for (let step = 0; step < 10; step++) {
    first.x += 3
    second.x -= 6
    await touch(tab, "touchMove", first, second)
  }

  // One finger comes up and goes down again, as it does to zoom some more.
  await touch(tab, "touchEnd", first)
  await touch(tab, "touchStart", second, { x: 250, y: 200, id: 2 })
  await touch(tab, "touchEnd")
}

async function tapZoomed(tab, selector) {
  const { x, y } = await tab.middle(selector)
  const [left, top] = await tab.ask(() => [visualViewport.offsetLeft, visualViewport.offsetTop])
  await touch(tab, "touchStart", { x: x - left, y: y - top })
  await touch(tab, "touchEnd")
}

await inChromium([], async ({ openTab }) => {
  for (const wobble of [0, 30]) {
    const tab = await openTab({ width: 390, height: 844, mobile: true })
    await tab.draw(drawn)
    assert.equal(await tab.ask(zoom), 1)
    await pinch(tab, wobble)
    await tab.until(() => visualViewport.scale > 1.3)
    assert.equal(await tab.trail(), drawn)
    await sleep(1000)
    await tapZoomed(tab, "#cell-11")
    await tab.until(() => document.querySelector("#cell-11.latest") !== null)
    assert.equal(await tab.trail(), "37b")
    await tab.close()
  }
})
