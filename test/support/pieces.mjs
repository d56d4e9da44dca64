// Pieces for the scripts to share, as the page saves them.
import { withPage } from "./chromium.mjs"

export const standingAt = place => ({ spots: Array(49).fill({ x: place, y: place }) })

// The trio of site/src/rules/fixtures.tests, which has a table of its times.
const trio = {
  melody: { steps: [3, 4, null, 5, 7, null, 8, null], mark: 4 },
  scale: "major",
  pace: 120,
  twins: [
    { name: "ada", walk: standingAt(0), instrument: "music_box", register: "high" },
    { name: "bob", walk: standingAt(500), instrument: "marimba", register: "middle" },
    { name: "eve", walk: standingAt(1000), instrument: "harp", register: "low" },
  ],
}

export const sixTwins = {
  ...trio,
  twins: ["ada", "bob", "eve", "otto", "pip", "viv"]
    .map((name, i) => ({ ...trio.twins[0], name, walk: standingAt(200 * i) })),
}

export const withTrio = (prepare, steps) => withPiece(trio, prepare, steps)

// This is `withPage`, in a browser that has saved the piece.
export function withPiece(piece, prepare, steps) {
  // The page takes this for a piece that an earlier version saved.
  const saveAndPrepare = `() => { localStorage.piece ??= '${JSON.stringify(piece)}'; (${prepare})() }`

  return withPage(saveAndPrepare, async (tab, crash) => {
    await tab.until(count => document.querySelectorAll(".walker").length == count, piece.twins.length)
    return steps(tab, crash)
  })
}
