// Putting another piece in the room.
import router
import widgets/dialog
import widgets/toasts
import ../formats/link
import ../roll/scrolling
import ../rules/examples { Example }
import ../rules/piece { Piece }
import ../studio

pub action open(example: Example) {
  restart if running

  await replace_piece(example.piece())
}

// The page keeps only one piece, so it asks before it replaces someone's own work.
fn replace_piece(other: Piece) {
  is_own_work = Example.all.all(example => example.piece() != studio.piece)
  if is_own_work and other != studio.piece {
    detail = "Undo can bring yours back, but only until you leave this page or make a change in "
      + "another tab. To keep it, copy its link from Share first."
    if not await dialog.confirm("Replace your piece?", detail: detail, accept: "Replace") { return }
  }

  studio.keep(other)
  scrolling.show_star()
}

task open_link {
  restart on router.fragment()

  code = router.fragment()
  if code.is_empty() { return }
  if link.decode(code) is some(shared) {
    // A change of address dismisses any question, so let this one settle before asking.
    await sleep(0ms)
    await replace_piece(shared)
  } else {
    toasts.show("That link is damaged. It may have been cut short.", kind: :error)
  }

  // Otherwise a reload would open the link again, over any changes. Not even a "?" is left, or the
  // next link would load the page afresh, and lose any file that's being recorded.
  path = router.url.cut('#').0.cut('?').0
  router.replace(Href.on_this_site(path) else "?")  // A path such as "//" can't be an Href.
}
