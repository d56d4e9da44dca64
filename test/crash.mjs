#!/usr/bin/env node
// A browser can take up to a minute to write its ordinary storage to the disk.
import { test } from "node:test"
import { setTimeout as sleep } from "node:timers/promises"
import { withTrio } from "./support/pieces.mjs"

test("a change outlasts a browser that's killed a few seconds later", () =>
  withTrio(() => {}, async (tab, crash) => {
    const hasFourTwins = () => document.querySelectorAll(".walker").length == 4
    await tab.click(".cast header button")
    await tab.until(hasFourTwins)
    await sleep(3000)
    const reopened = await crash()
    await reopened.until(hasFourTwins)
  }))
