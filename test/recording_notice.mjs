#!/usr/bin/env node
// A recording takes real time, which a page test's clock doesn't count.
import assert from "node:assert/strict"
import { test } from "node:test"
import { downloadSound } from "./support/menus.mjs"
import { standingAt, withPiece, withTrio } from "./support/pieces.mjs"

const recording = "Recording one pass…"
const failure = "The sound couldn't be recorded."

const longestPiece = {
  melody: { steps: Array.from({ length: 48 }, (_, step) => step % 12), mark: 24 },
  scale: "major",
  pace: 50,
  passage: { length: 16, tempo: 40, ease: 8 },
  swing: 50,
  twins: ["ada", "bob", "eve", "otto", "pip", "viv"]
    .map(name => ({ name, walk: standingAt(1000), instrument: "harp", register: "middle" })),
}

// This runs in the page. `story` has each notice as it comes and goes, and each file as it's made.
function watchNotices() {
  window.story = []
  let showing = []
  new MutationObserver(() => {
    const now = [...document.querySelectorAll(".toast")]
      .map(toast => toast.innerText.split("\n")[0])
    for (const text of showing) if (!now.includes(text)) story.push(`gone: ${text}`)
    for (const text of now) if (!showing.includes(text)) story.push(text)
    showing = now
  }).observe(document, { childList: true, subtree: true })

  const createObjectURL = URL.createObjectURL
  URL.createObjectURL = file => {
    story.push("a file")
    return createObjectURL(file)
  }
}

async function expectStory(tab, expected) {
  await tab.until(length => story.length >= length, expected.length)
  assert.deepEqual(await tab.run(() => story), expected)
}

test("the longest piece has a notice until its file is handed over", () =>
  withPiece(longestPiece, watchNotices, async tab => {
    await downloadSound(tab)
    await expectStory(tab, [recording, "a file", `gone: ${recording}`])
  }))

// This runs in the page. The browser's `nth` rendering from now meets with trouble.
function spoilRendering(trouble, nth) {
  const error = new DOMException("There's no memory left.", "NotSupportedError")
  const Context = OfflineAudioContext
  let count = 0
  window.OfflineAudioContext = function (...args) {
    const context = new Context(...args)
    if (++count < nth) return context
    window.OfflineAudioContext = Context
    if (trouble == "can't begin") throw error
    context.startRendering = async () => {
      if (trouble == "fails") throw error
      await new Promise(resolve => setTimeout(resolve, 11_000))
      return Context.prototype.startRendering.call(context)
    }
    return context
  }
}

test("the notice outlasts a stall, and a second recording that's asked for meanwhile", () =>
  withTrio(watchNotices, async tab => {
    await tab.run(spoilRendering, "stalls", 1)
    await downloadSound(tab)
    await downloadSound(tab)
    await expectStory(tab, [recording, "a file", "a file", `gone: ${recording}`])
  }))

// The trio takes three renderings: one for the whole, and two batches.
for (const trouble of ["can't begin", "fails"]) {
  for (const nth of [1, 2, 3]) {
    test(`if rendering ${nth} ${trouble}, the page says so, and the next recording works`, () =>
      withTrio(watchNotices, async tab => {
        await tab.run(spoilRendering, trouble, nth)
        await downloadSound(tab)
        await tab.until(it => story.includes(it), failure)
        await tab.until(it => !document.body.innerText.includes(it), recording)
        await tab.run(() => { story = [] })
        await downloadSound(tab)
        await expectStory(tab, [recording, "a file", `gone: ${recording}`])
      }))
  }
}
