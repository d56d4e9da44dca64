#!/usr/bin/env node
// Listens to the samples that the built page sends to the loudspeaker.
import assert from "node:assert/strict"
import { test } from "node:test"
import { withTrio } from "./support/pieces.mjs"

const sampleRate = 16_000

// The page gives the speaker this much notice, so a pass begins that long after Play.
const notice = 0.05

// The softest note of the trio has seven times this strength.
const audible = 10

const tune = [261.6, 293.7, 329.6, 392.0, 440.0]
const notes = [
  { octave: 2, times: [2.1, 2.2, 2.4, 2.5, 2.7] },
  { octave: 1, times: [1.5, 1.75, 2.25, 2.5, 3.0] },
  { octave: 0.5, times: [0, 0.625, 1.875, 2.5, 3.75] },
].flatMap(({ octave, times }) => times.map((time, i) => ({ time, hertz: octave * tune[i] })))

// This runs in the page. Its sound goes through the real Web Audio onto a tape, whose clock moves
// only when the test winds it on, so that a slow machine hears just what a quick one does.
function putTapeInPlaceOfSpeaker() {
  const tape = new OfflineAudioContext(2, 12 * 16_000, 16_000)
  const resume = tape.resume.bind(tape)
  tape.resume = async () => {}
  window.AudioContext = function () { return tape }

  // A tick is a whole number of the blocks that Web Audio renders.
  const tick = 0.04
  let ticks = 0, rendering

  const sleep = milliseconds => new Promise(resolve => setTimeout(resolve, milliseconds))

  window.wind = async seconds => {
    // After Rewind, the pass begins when the player next wakes, which it does every 50 ms of real
    // time. The tape stands still until then, so that the pass begins just where the click was.
    await sleep(100)

    for (let left = Math.round(seconds / tick); left > 0; left--) {
      await sleep(25)
      const stopped = tape.suspend(++ticks * tick - 1e-4)
      if (rendering) resume()
      else rendering = tape.startRendering()
      await stopped
    }
  }

  window.playBack = async () => {
    resume()
    const sound = await rendering
    const right = sound.getChannelData(1)
    return Array.from(sound.getChannelData(0), (left, i) => left + right[i])
  }
}

// A step is a button to click, or a number of seconds to listen for.
function record(...steps) {
  return withTrio(putTapeInPlaceOfSpeaker, async tab => {
    for (const step of steps) {
      if (typeof step == "number") await tab.run(seconds => wind(seconds), step)
      else await tab.click(step)
    }

    return tab.run(() => playBack())
  })
}

function between(samples, from, until) {
  return samples.slice(Math.max(0, Math.round(from * sampleRate)), Math.round(until * sampleRate))
}

function peak(samples) {
  return samples.reduce((most, sample) => Math.max(most, Math.abs(sample)), 0)
}

function strength(samples, hertz) {
  let sines = 0, cosines = 0
  samples.forEach((sample, i) => {
    sines += sample * Math.sin(2 * Math.PI * hertz * i / sampleRate)
    cosines += sample * Math.cos(2 * Math.PI * hertz * i / sampleRate)
  })
  return Math.hypot(sines, cosines)
}

// `origin` is where the score's time of zero falls on the tape.
function assertHeard(samples, expected, origin) {
  for (const { time, hertz } of expected) {
    const start = origin + time
    const before = strength(between(samples, start - 0.08, start), hertz)
    const after = strength(between(samples, start + 0.01, start + 0.09), hertz)
    const complaint = `${hertz} Hz at ${time} s went from ${before} to ${after}`
    assert(after > audible && after > 3 * before, complaint)
  }
}

test("Play sounds every note of every twin, at its pitch and its time", async () => {
  const samples = await record(1, ".play", 5)
  assert.equal(peak(between(samples, 0, 1 + notice)), 0)
  assertHeard(samples, notes, 1 + notice)
})

test("Pause silences what's sounding and what was due next, and Play goes on", async () => {
  // That's 1.35 s into the score, when Bob's first note has already been handed to the speaker.
  const samples = await record(".play", 1.4, ".play", 3, ".play", 3)

  // Only the room's echo is left, and then nothing.
  assert(peak(between(samples, 1.5, 4.4)) < 0.02)
  assert(peak(between(samples, 3.4, 4.4)) < 1e-6)
  assertHeard(samples, notes.filter(note => note.time < 1.35), notice)
  assertHeard(samples, notes.filter(note => note.time >= 1.35), 4.4 + notice - 1.35)
})

test("Rewind drops what was due next, and plays the whole pass again", async () => {
  const samples = await record(".play", 2.08, "[aria-label=Rewind]", 4.2)

  // Ada's second note had been handed over, and nothing that opens the pass has its pitch.
  assert(strength(between(samples, notice + 2.21, notice + 2.29), 2 * tune[1]) < audible)
  assertHeard(samples, notes, 2.08 + notice)
})
