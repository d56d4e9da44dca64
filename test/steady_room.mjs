#!/usr/bin/env node
// A press in the room chooses a twin, so the room mustn't move when one is chosen. Where words wrap
// depends on the font, which a page test can't change.
import assert from "node:assert/strict"
import { test } from "node:test"
import { sixTwins, withPiece, withTrio } from "./support/pieces.mjs"

const range = (from, to, by) =>
  Array.from({ length: (to - from) / by + 1 }, (_, i) => from + i * by)

const widths = [...range(320, 440, 1), ...range(448, 1400, 8)]

// This runs in the page. It gives each place that the room is seen in, as each twin is chosen and
// the keys come and go. The page's height counts too, since a shorter page may have to scroll.
async function placesOfRoom() {
  const places = new Set()
  async function look() {
    await new Promise(resolve => setTimeout(resolve))
    const { x, y, width } = document.querySelector("#room").getBoundingClientRect()
    places.add(`${x}, ${y}, ${width} wide, in a page of ${document.documentElement.scrollHeight}`)
  }

  for (const row of document.querySelectorAll(".member")) {
    row.click()
    await look()
    if (row.ariaPressed != "true") throw new Error(`${row.innerText} wasn't chosen`)
  }

  const keys = document.querySelector(".keys")
  keys.focus({ preventScroll: true })
  await look()
  keys.blur()
  return [...places]
}

for (const font of ["the page's own", "DejaVu Sans", "monospace"]) {
  test(`whoever is chosen, the room stays put at every width, with ${font} for a font`, () =>
    withPiece(sixTwins, () => {}, async tab => {
      if (font != "the page's own") {
        await tab.run(it => document.documentElement.style.setProperty("--font-sans", it), font)
      }

      await tab.send("Emulation.setScrollbarsHidden", { hidden: true })
      const unsteady = []
      for (const width of widths) {
        await tab.resize(width, 800)
        if ((await tab.run(placesOfRoom)).length > 1) unsteady.push(width)
      }

      assert.equal(unsteady.join(" "), "")
    }))
}

test("if the room does move under a press, that isn't taken for a drag", () =>
  withTrio(() => {}, async tab => {
    const { x, y } = await tab.pointIn(".walker.twin-bob")
    await tab.mouse.press({ x, y })
    await tab.run(() => { document.querySelector(".page").style.paddingTop = "20px" })
    await tab.mouse.drag({ x: x + 1, y })
    await tab.mouse.release({ x: x + 1, y })
    assert.match(await tab.run(() => document.querySelector(".controls").innerText), /Remove Bob/)
    assert(await tab.run(() => document.querySelector("[aria-label=Undo]").disabled))
  }))
