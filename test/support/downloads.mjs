// Asks a tab for WAV files, without saving them.
export async function pick(tab, menu, item) {
  await tab.click(`[aria-label=${menu}]`)
  await tab.until(() => document.querySelector("[role=menuitem]")?.checkVisibility())
  await tab.click(`[role=menuitem]${item}`)
}

export async function downloadSound(tab) {
  await tab.send("Page.setDownloadBehavior", { behavior: "deny" })
  await pick(tab, "Share", ":nth-of-type(2)")
}
