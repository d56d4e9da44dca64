#!/usr/bin/env node
// A page never hears of a mouse button that's let go while the browser's context menu is open. The
// mouse just comes back with no button down, which a page test has no step for.
import assert from "node:assert/strict"
import { test } from "node:test"
import { withTrio } from "./support/pieces.mjs"

// `step` is one of the mouse's. The page hears of a move with its next frame.
async function useMouse(tab, step, selector, across) {
  await step(await tab.pointIn(selector, across, 0.85))
  await tab.nextFrame()
}

async function dragAndLoseRelease(tab, selector, path = [0.3]) {
  await useMouse(tab, tab.mouse.press, selector, 0.2)
  for (const across of path) await useMouse(tab, tab.mouse.drag, selector, across)
  await useMouse(tab, tab.mouse.hover, selector, 0.4)
}

test("a walk whose release is lost is given up", () =>
  withTrio(() => {}, async tab => {
    await dragAndLoseRelease(tab, "#room")
    assert.equal(await tab.run(() => document.querySelector(".tempos").textContent), "300 bpm")
  }))

for (const selector of ["#room", "#grid", "#tangle"]) {
  test(`with no button down, the mouse changes nothing in ${selector}`, () =>
    withTrio(() => {}, async tab => {
      const look = () => tab.run(() => document.querySelector("main").innerHTML)
      for (const path of [[], [0.3], [0.25, 0.3, 0.35]]) {
        await dragAndLoseRelease(tab, selector, path)
        const before = await look()
        await useMouse(tab, tab.mouse.hover, selector, 0.8)
        assert(before == await look(), `the page has changed, after ${path.length} moves`)
      }
    }))
}
