#!/usr/bin/env node
// A file holds the piece as it was when it was asked for. These tests hold the browser's rendering
// back, so that however quick the machine is, each change comes before the first file does.
import assert from "node:assert/strict"
import { test } from "node:test"
import { copyLink, downloadSound, openExample, replaceIfAsked } from "./support/menus.mjs"
import { withTrio } from "./support/pieces.mjs"

// This runs in the page. `files` has each file, and whether the notice was up as it came.
function holdRecordings() {
  const { promise, resolve } = Promise.withResolvers()
  window.letRecord = resolve
  const startRendering = OfflineAudioContext.prototype.startRendering
  OfflineAudioContext.prototype.startRendering = async function () {
    await promise
    return startRendering.call(this)
  }

  window.files = []
  window.isNoticeUp = () => document.body.innerText.includes("Recording one pass…")
  const createObjectURL = URL.createObjectURL
  URL.createObjectURL = blob => {
    files.push({ blob, hadNotice: isNoticeUp() })
    return createObjectURL(blob)
  }
}

const setPace = (tab, pace) => tab.click("#pace", { 50: 0.01, 180: 0.99 }[pace])

// Gives the files' lengths in seconds, once the notice has gone.
async function awaitFiles(tab) {
  await tab.run(() => letRecord())
  await tab.until(() => !isNoticeUp())
  assert(await tab.run(() => files.every(file => file.hadNotice)))
  return tab.run(() => files.map(file => ((file.blob.size - 44) / 4 / 44_100).toFixed(2)))
}

test("two files that are asked for at a pace of 50 keep it", () =>
  withTrio(holdRecordings, async tab => {
    await openExample(tab, "Rain on the skylight")
    await setPace(tab, 50)
    await downloadSound(tab)
    await downloadSound(tab)
    await setPace(tab, 180)
    assert.deepEqual(await awaitFiles(tab), ["38.37", "38.37"])
    await downloadSound(tab)
    assert.deepEqual(await awaitFiles(tab), ["38.37", "38.37", "13.19"])
  }))

test("files of two pieces come in order, though a third has been opened", () =>
  withTrio(holdRecordings, async tab => {
    for (const title of ["Rain on the skylight", "Crossing"]) {
      await openExample(tab, title)
      await downloadSound(tab)
    }

    await openExample(tab, "Empty room")
    assert.deepEqual(await awaitFiles(tab), ["22.45", "18.83"])
    assert.equal(await tab.run(() => document.querySelectorAll(".note").length), 1)
  }))

// Every kind of change, each of which is heard. The link is to the piece as it was at first.
const changes = {
  pace: tab => tab.click("#pace", 0.8),
  swing: tab => tab.click("#swing", 0.9),
  passage: tab => tab.click("#passage-length"),
  note: tab => tab.click("#grid", 0.3),
  walk: tab => tab.click(".controls button:not(.ghost)"),
  twin: tab => tab.click(".controls .remove"),
  undo: tab => tab.click("[aria-label=Undo]"),
  example: tab => openExample(tab, "Empty room"),
  link: async tab => {
    await tab.run(() => { location.href = link })
    await tab.until(() => document.querySelector("dialog") != null || location.hash == "")
    await replaceIfAsked(tab)
    await tab.until(() => location.hash == "")
  },
}

// This runs in the page. It gives how loud each tenth of a second of each file is.
const loudness = () => Promise.all(files.map(async ({ blob }) => {
  const samples = new Int16Array(await blob.slice(44).arrayBuffer())
  return Array.from({ length: samples.length / 8820 }, (_, i) =>
    samples.slice(8820 * i, 8820 * (i + 1)).reduce((sum, it) => sum + Math.abs(it), 0) / 8820)
}))

// Asks for a file before each change, and calls `afterAsking` in between.
const session = (names, afterAsking) => withTrio(holdRecordings, async tab => {
  await tab.run(() => { navigator.clipboard.writeText = async text => { window.link = text } })
  await copyLink(tab)
  for (const name of names) {
    await downloadSound(tab)
    await afterAsking(tab)
    await changes[name](tab)
  }

  await awaitFiles(tab)
  return tab.run(loudness)
})

for (const names of [
  ["pace", "note", "twin", "undo", "passage", "link", "swing", "walk", "example", "pace"],
  ["example", "link", "walk", "swing", "undo", "twin", "note", "pace", "link"],
]) {
  test(`each file is the same as if it had been waited for, through ${names.join(", ")}`, async () => {
    const patient = await session(names, awaitFiles)
    const hurried = await session(names, () => {})
    const isSame = (one, other) =>
      one.length == other.length && one.every((level, i) => Math.abs(level - other[i]) < 1)
    assert.equal(hurried.length, names.length)
    assert.deepEqual(hurried.map((file, i) => isSame(file, patient[i])), names.map(() => true))
  })
}

test("Space presses the notice's button once F8 has reached it, and the file still comes", () =>
  withTrio(holdRecordings, async tab => {
    await downloadSound(tab)
    await tab.until(() => isNoticeUp())
    await tab.pressKey("F8")
    await tab.pressKey(" ")
    await tab.until(() => !isNoticeUp())
    await tab.run(() => letRecord())
    await tab.until(() => files.length == 1)
  }))
