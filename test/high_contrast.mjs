#!/usr/bin/env node
// A contrast theme replaces the page's colors with its own, which a page test has no step for.
import assert from "node:assert/strict"
import { test } from "node:test"
import { openExample } from "./support/menus.mjs"
import { contrast, contrastBetween, contrastWithin, takePicture } from "./support/pictures.mjs"
import { withTrio } from "./support/pieces.mjs"

// These are the least contrasts that WCAG allows. The grid's shading lies under notes, so has less.
const [forWords, forMarks, forShading] = [4.5, 3, 1.5]

// Opens "Arm in arm" at 1280 by 800, with the playhead at about 5 s.
const inTheme = (scheme, steps) => withTrio(() => {}, async tab => {
  const features = [
    { name: "forced-colors", value: "active" },
    { name: "prefers-color-scheme", value: scheme },
    { name: "prefers-reduced-motion", value: "reduce" },
  ]
  await tab.send("Emulation.setEmulatedMedia", { features })
  await tab.resize(1280, 800)
  await openExample(tab, "Arm in arm")
  await tab.until(() => document.querySelector("#grid .together") != null)
  await tab.click("#tangle", 0.3)
  await steps(tab)
})

const boxes = (tab, selector) => tab.run(
  it => [...document.querySelectorAll(it)].map(match => match.getBoundingClientRect().toJSON()),
  selector,
)

for (const scheme of ["light", "dark"]) {
  test(`in a ${scheme} theme, the melody, the playhead and Ada's entrance are plain to see`, () =>
    inTheme(scheme, async tab => {
      const picture = await takePicture(tab)
      const faint = []
      const check = (what, seen, least) => seen >= least || faint.push(what)

      // The bottom row has no notes, and neither has the last step.
      const [grid] = await boxes(tab, "#grid")
      const [step, row] = [grid.width / 48, grid.height / 12]
      const cell = (across, down) => picture(grid.x + step * across, grid.y + row * down)
      const ground = cell(47.5, 11.5)
      const around = (x, y, width, height) =>
        contrastWithin(picture, { left: x - width, right: x + width + 1, top: y - height, bottom: y + height + 1 })

      for (const note of await boxes(tab, ".note")) {
        const [x, y] = [note.x + note.width / 2, note.y + note.height / 2]
        check("a note", contrast(picture(x, y), picture(x, grid.y + row * 11.5)), forMarks)
      }

      for (let line = 1; line < 12; line++) {
        check("a row's line", around(grid.x + step * 47.5, grid.y + row * line, 1, 3), forMarks)
      }

      for (let bar = 1; bar < 6; bar++) {
        check("a bar's line", around(grid.x + step * 8 * bar, grid.y + row * 11.5, 3, 1), forMarks)
      }

      for (let i = 0; i < 48; i++) {
        const isShaded = contrast(cell(i + 0.5, 11.5), ground) >= forShading
        if (isShaded != (16 <= i && i < 32)) faint.push("the passage")
      }

      check("the star's step", contrast(cell(16.5, 11.5), cell(17.5, 11.5)), forShading)

      const [playhead] = await boxes(tab, ".playhead")
      check("the playhead", around(playhead.x, playhead.y + 40, 4, 1), forMarks)
      for (const word of await boxes(tab, "#tangle text")) {
        check("the tangle's words", contrastWithin(picture, word), forWords)
      }

      const [entrance] = await boxes(tab, ".twin-ada .entrance b")
      check("Ada's entrance", contrastWithin(picture, entrance), forWords)
      assert.equal([...new Set(faint)].join(", "), "")
    }))
}

// This runs in the page. It gives each run of words that's drawn, but for a disabled button's.
function allWords() {
  const walker = document.createTreeWalker(document.body, NodeFilter.SHOW_TEXT)
  const words = []
  while (walker.nextNode()) {
    const { data, parentElement } = walker.currentNode
    if (!/\w/.test(data) || parentElement.closest(".sr-only, :disabled, option")) continue
    if (!parentElement.checkVisibility({ visibilityProperty: true })) continue
    const range = new Range()
    range.selectNode(walker.currentNode)
    words.push({ text: data, ...range.getBoundingClientRect().toJSON() })
  }

  return words
}

// A twin's light covers the note that it's on, so those are hidden together.
const marks = [
  ".note, .place", ".place", ".stars input", ".playhead", ".knot", ".thread polyline", ".beat",
  ".member polyline", ".member polygon", "button:enabled:not(.member) svg", ".walker:not(.silent)",
  ".trail .star", ".trail.chosen polyline", "[type=range]",
]

for (const scheme of ["light", "dark"]) {
  test(`in a ${scheme} theme, every word and every mark stands out from what's behind it`, () =>
    inTheme(scheme, async tab => {
      // The sixth twin is the palest. Each is given a ready-made walk in place of its random one.
      for (const route of [1, 2]) {
        await tab.click(".cast header button")
        await tab.click(`.controls button:not(.ghost):nth-child(${route})`)
      }

      await tab.click("#tangle", 0.5)
      const picture = await takePicture(tab)
      const faint = (await tab.run(allWords))
        .filter(word => contrastWithin(picture, word) < forWords)
        .map(word => word.text)

      const setOpacity = (selector, opacity) => {
        for (const mark of document.querySelectorAll(selector)) {
          Object.assign(mark.style, { opacity, transition: "none" })
        }
      }

      for (const selector of marks) {
        const found = await boxes(tab, selector)
        assert(found.length > 0, `there's no ${selector}`)
        await tab.run(setOpacity, selector, "0")
        const without = await takePicture(tab)
        await tab.run(setOpacity, selector, "")
        if (found.some(box => contrastBetween(picture, without, box) < forMarks)) faint.push(selector)
      }

      assert.equal(faint.join(", "), "")
    }))
}
