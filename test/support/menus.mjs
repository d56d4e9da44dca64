// Picks from the Pieces and Share menus.
const isAsking = () => document.querySelector("dialog") != null

async function pick(tab, menu, item) {
  await tab.click(`[aria-label=${menu}]`)
  await tab.until(it => document.querySelector(it)?.checkVisibility(), `[role=menuitem]${item}`)
  await tab.click(`[role=menuitem]${item}`)
}

// Agrees to "Replace your piece?", if the page is asking.
export async function replaceIfAsked(tab) {
  if (!(await tab.run(isAsking))) return
  await tab.click("dialog button:last-of-type")
  await tab.until(() => document.querySelector("dialog") == null)
}

export async function openExample(tab, title) {
  await pick(tab, "Pieces", `[aria-label='${title}']`)
  await tab.nextFrame()
  await replaceIfAsked(tab)
}

export const copyLink = tab => pick(tab, "Share", ":first-of-type")

// Asks for a WAV file, without saving it.
export async function downloadSound(tab) {
  await tab.send("Page.setDownloadBehavior", { behavior: "deny" })
  await pick(tab, "Share", ":nth-of-type(2)")
}
