#!/usr/bin/env node
// A file holds the piece as it was when it was asked for. These tests hold the browser's rendering
// back, so that however quick the machine is, each change comes before the first file does.
import assert from "node:assert/strict"
import { test } from "node:test"
import { withTrio } from "./support/chromium.mjs"
import { downloadSound, pick } from "./support/downloads.mjs"

// This runs in the page. `files` has each file, and whether the notice was up as it came.
function holdRecordings() {
  const { promise, resolve } = Promise.withResolvers()
  window.letRecord = resolve
  const startRendering = OfflineAudioContext.prototype.startRendering
  OfflineAudioContext.prototype.startRendering = async function () {
    await promise
    return startRendering.call(this)
  }

  window.files = []
  window.isNoticeUp = () => document.body.innerText.includes("Recording one pass…")
  const createObjectURL = URL.createObjectURL
  URL.createObjectURL = blob => {
    files.push({ blob, hadNotice: isNoticeUp() })
    return createObjectURL(blob)
  }
}

async function open(tab, title) {
  await pick(tab, "Pieces", `[aria-label='${title}']`)
  if (await tab.run(() => document.querySelector("dialog") != null)) {
    await tab.click("dialog button:last-of-type")
  }
}

const setPace = (tab, pace) => tab.click("#pace", { 50: 0.01, 180: 0.99 }[pace])

// Gives the files' lengths in seconds, once the notice has gone.
async function awaitFiles(tab) {
  await tab.run(() => letRecord())
  await tab.until(() => !isNoticeUp())
  assert(await tab.run(() => files.every(file => file.hadNotice)))
  return tab.run(() => files.map(file => ((file.blob.size - 44) / 4 / 44_100).toFixed(2)))
}

test("two files that are asked for at a pace of 50 keep it", () =>
  withTrio(holdRecordings, async tab => {
    await open(tab, "Rain on the skylight")
    await setPace(tab, 50)
    await downloadSound(tab)
    await downloadSound(tab)
    await setPace(tab, 180)
    assert.deepEqual(await awaitFiles(tab), ["38.37", "38.37"])
    await downloadSound(tab)
    assert.deepEqual(await awaitFiles(tab), ["38.37", "38.37", "13.19"])
  }))

test("files of two pieces come in order, though a third has been opened", () =>
  withTrio(holdRecordings, async tab => {
    for (const title of ["Rain on the skylight", "Crossing"]) {
      await open(tab, title)
      await downloadSound(tab)
    }

    await open(tab, "Empty room")
    assert.deepEqual(await awaitFiles(tab), ["22.45", "18.83"])
    assert.equal(await tab.run(() => document.querySelectorAll(".note").length), 1)
  }))
