// A long melody may be wider than its panel, with its star out of sight.
import ../studio

// The pixels to leave on the star's left, which is about half of a phone's grid.
const lead_in = 150

// The grid scrolls once its steps would be fewer pixels wide than this.
pub const narrowest_for_mouse = 11
pub const narrowest_for_finger = 24

// Scrolling the star into view would move the page too, and measuring the grid would make every
// page test need Chromium.
pub action show_star() {
  restart if running

  await next_draw()
  step_width = if Window.matches_media("(pointer: coarse)") {
    narrowest_for_finger
  } else {
    narrowest_for_mouse
  }

  Window.scroll("scroller", max(studio.piece.melody.mark * step_width - lead_in, 0), 0)
}

// With nothing to undo or redo, the piece has just come from the browser's storage. After a crash,
// that happens again a moment after the page loads.
task show_saved_star {
  restart on studio.piece.melody.mark

  if not studio.can_undo and not studio.can_redo { show_star() }
}
