#!/usr/bin/env node
// A browser allows no sound until a finger has first been lifted, though a twin who's led sings
// before that. These tests have a real AudioContext, under that rule.
import assert from "node:assert/strict"
import { test } from "node:test"
import { setTimeout as sleep } from "node:timers/promises"
import { withTrio } from "./support/pieces.mjs"

// Ada plays the top row and the bottom one at these pitches, in hertz, and Eve opens the pass.
const [topNote, bottomNote, openingNote] = [1175, 392, 131]

// This runs in the page. `heard` gives the pitch of each tone that the speaker's clock has reached.
function watchSpeaker() {
  const waves = []
  const start = OscillatorNode.prototype.start
  OscillatorNode.prototype.start = function (time) {
    waves.push({ context: this.context, time, hertz: Math.round(this.frequency.value) })
    start.call(this, time)
  }

  // A tone's waves begin together, from the lowest up.
  const isOvertone = (wave, i) => wave.time == waves[i - 1]?.time && wave.hertz > waves[i - 1].hertz
  window.heard = () => waves
    .filter((wave, i) => !isOvertone(wave, i) && wave.time < wave.context.currentTime)
    .map(wave => wave.hertz)
}

// Puts a finger on the first point, slides it through the others, and lifts it.
async function touch(tab, selector, ...points) {
  for (const [i, point] of points.entries()) {
    const reach = i == 0 ? tab.finger.land : tab.finger.slide
    await reach(await tab.pointIn(selector, ...point))
    await sleep(100)
  }

  await tab.finger.lift()
}

async function firstHeard(tab) {
  await tab.until(() => heard().length > 0)
  return tab.run(() => heard()[0])
}

test("the first tap on the melody sounds its note, and so does the second", () =>
  withTrio(watchSpeaker, async tab => {
    await touch(tab, "#grid", [0.3, 0.02])
    assert.equal(await firstHeard(tab), topNote)
    await touch(tab, "#grid", [0.7, 0.98])
    await tab.until(() => heard().length > 1)
    assert.deepEqual(await tab.run(() => heard()), [topNote, bottomNote])
  }))

test("a first tap on Play is heard", () =>
  withTrio(watchSpeaker, async tab => {
    await touch(tab, ".play", [0.5, 0.5])
    assert.equal(await firstHeard(tab), openingNote)
  }))

test("a first swipe over the melody leaves no stray note to sound with the pass", () =>
  withTrio(watchSpeaker, async tab => {
    await touch(tab, "#grid", [0.3, 0.02], [0.3, 0.4], [0.3, 0.8])
    await tab.click(".play")
    assert.equal(await firstHeard(tab), openingNote)
  }))

test("a twin who's led by the first touch sings just one note, as it's let go", () =>
  withTrio(watchSpeaker, async tab => {
    const path = [0.3, 0.35, 0.4, 0.45, 0.5, 0.55, 0.6, 0.65].map(across => [across, 0.6])
    await touch(tab, "#room", ...path)
    await firstHeard(tab)
    await sleep(500)
    assert.equal(await tab.run(() => heard().length), 1)
  }))
