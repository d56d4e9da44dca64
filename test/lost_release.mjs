#!/usr/bin/env node
// A page never hears of a mouse button that's let go while the browser's context menu is open. The
// mouse just comes back with no button down, which a page test has no step for.
import assert from "node:assert/strict"
import { test } from "node:test"
import { withTrio } from "./support/chromium.mjs"

async function mouse(tab, type, selector, across, isHeld) {
  const point = await tab.pointIn(selector, across, 0.85)
  const buttons = isHeld ? { button: "left", buttons: 1 } : { button: "none", buttons: 0 }
  await tab.send("Input.dispatchMouseEvent", { type, ...point, ...buttons })
  await tab.run(() => new Promise(resolve => requestAnimationFrame(() => setTimeout(resolve))))
}

async function dragAndLoseRelease(tab, selector, path = [0.3]) {
  await mouse(tab, "mousePressed", selector, 0.2, true)
  for (const across of path) await mouse(tab, "mouseMoved", selector, across, true)
  await mouse(tab, "mouseMoved", selector, 0.4, false)
}

test("a walk whose release is lost is given up", () =>
  withTrio(() => {}, async tab => {
    await dragAndLoseRelease(tab, "#room")
    assert.equal(await tab.run(() => document.querySelector(".tempos").textContent), "300 bpm")
  }))

for (const selector of ["#room", "#grid", "#tangle"]) {
  test(`with no button down, the mouse changes nothing in ${selector}`, () =>
    withTrio(() => {}, async tab => {
      const look = () => tab.run(() => document.querySelector("main").innerHTML)
      for (const path of [[], [0.3], [0.25, 0.3, 0.35]]) {
        await dragAndLoseRelease(tab, selector, path)
        const before = await look()
        await mouse(tab, "mouseMoved", selector, 0.8, false)
        assert(before == await look(), `the page has changed, after ${path.length} moves`)
      }
    }))
}
