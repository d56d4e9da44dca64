#!/usr/bin/env node
// A browser scrolls without waiting for a busy page. If the finger has gone by the time the page
// hears of it, the page is told that it was lifted, and not that it was cancelled.
import assert from "node:assert/strict"
import { test } from "node:test"
import { withTrio } from "./support/pieces.mjs"

const sliders = ["#swing", "#pace", "#passage-length", "#passage-tempo", "#passage-ease"]

// This runs in the page.
const look = () => ({
  words: document.querySelector("main").innerText,
  thumbs: [...document.querySelectorAll("[type=range]")].map(slider => slider.value),
  playhead: document.querySelector("#tangle").ariaValueNow,
  canUndo: !document.querySelector("[aria-label=Undo]").disabled,
})

// This runs in the page, which may coast for a while after a flick.
async function isAtRest() {
  const top = scrollY
  await new Promise(resolve => setTimeout(resolve, 200))
  return scrollY == top
}

// Sends the whole touch at once, and waits until the page has heard its end.
async function flick(tab, from, across, down) {
  const { land, slide, lift } = tab.finger
  const along = part => ({ x: from.x + across * part, y: from.y + down * part })

  await tab.run(() => {
    window.ended = new Promise(resolve => addEventListener("touchend", () => resolve()))
  })
  await Promise.all([land(from), slide(along(0.5)), slide(along(1)), lift()])
  await tab.run(() => ended)
}

for (const selector of [...sliders, "#tangle", "#grid"]) {
  test(`a flick from ${selector} scrolls the page, and does nothing else`, () =>
    withTrio(() => {}, async tab => {
      await tab.resize(390, 800)
      await tab.send("Emulation.setTouchEmulationEnabled", { enabled: true })
      const before = await tab.run(look)
      for (const [across, down] of [[0, 80], [-40, 60], [-60, 60]]) {
        await tab.run(it => document.querySelector(it).scrollIntoView({ block: "center" }), selector)
        const top = await tab.run(() => scrollY)
        const { x, y } = await tab.pointIn(selector, 0.7)
        await flick(tab, { x: Math.round(x), y: Math.round(y) }, across, down)
        await tab.until(it => scrollY < it, top)
        await tab.until(isAtRest)
        assert.deepEqual(await tab.run(look), before)
      }
    }))
}
