#!/usr/bin/env node
// A browser may refuse the clipboard, which a page test has no step for.
import assert from "node:assert/strict"
import { test } from "node:test"
import { withPage } from "./support/chromium.mjs"
import { copyLink } from "./support/menus.mjs"

// This runs in the page.
function refuseClipboard() {
  navigator.clipboard.writeText = () => Promise.reject(new DOMException("No.", "NotAllowedError"))
}

test("if the browser won't copy the link, the page says so and changes nothing", () =>
  withPage(refuseClipboard, async tab => {
    await copyLink(tab)
    await tab.until(() => document.body.innerText.includes("This browser wouldn't copy the link."))
    assert(await tab.run(() => document.querySelector("[aria-label=Undo]").disabled))
  }))
