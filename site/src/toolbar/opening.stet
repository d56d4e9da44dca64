// Putting another piece in the room.
import widgets/dialog
import ../rules/examples { Example }
import ../rules/piece { Piece }
import ../studio

// The page keeps only one piece, so it asks before it replaces someone's own work.
pub action open(other: Piece) {
  restart if running

  is_own_work = Example.all.all(example => example.piece() != studio.piece)
  if is_own_work and other != studio.piece {
    detail = "Undo can bring yours back, but only until you leave this page."
    if not await dialog.confirm("Replace your piece?", detail: detail, accept: "Replace") { return }
  }

  studio.keep(other)
}
