#!/usr/bin/env node
// Only the mouse's main button counts. A page test can't drag with another.
import assert from "node:assert/strict"
import { test } from "node:test"
import { withPage } from "./support/chromium.mjs"

// This runs in the page.
const look = () => ({
  chosen: document.querySelector(".member[aria-pressed=true] strong").innerText,
  notes: [...document.querySelectorAll(".note")].map(note => note.textContent),
  walks: [...document.querySelectorAll(".trail polyline")].map(line => line.getAttribute("points")),
  playhead: document.querySelector("#tangle").ariaValueNow,
  canUndo: !document.querySelector("[aria-label=Undo]").disabled,
})

test("a drag with the right button does nothing in the room, the grid or the tangle", () =>
  withPage(() => {}, async tab => {
    await tab.resize(1280, 800)
    const { notes, walks } = await tab.run(look)
    for (const selector of [".walker.twin-otto", "#grid", "#tangle"]) {
      const { x, y } = await tab.pointIn(selector)
      await tab.mouse.press({ x, y }, "right")
      await tab.mouse.drag({ x: x + 40, y }, "right")
      await tab.mouse.release({ x: x + 40, y }, "right")
      await tab.nextFrame()
      assert.deepEqual(await tab.run(look), { chosen: "Ada", notes, walks, playhead: "0", canUndo: false })
    }
  }))
