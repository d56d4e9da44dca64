import browser

// A mouse's release can be lost, as to a context menu, so a drag has to ask this as it goes.
pub fn is_down(event: PointerEvent) -> Bool {
  if event.touch or event.pressure > 0.0 { return true }

  // Not every browser gives a mouse a pressure.
  browser.event_of(event.handle)?.as<MouseEvent>()?.buttons != 0
}

// A finger that moves no more than this many pixels is tapping, as a browser sees it.
const tap_slack = 15.0

// A finger may have come to scroll, so its press is `:waiting` until it's lifted or shows which way
// it's going. A pointer that can't scroll sends a `mousedown` straight away, which ends the wait.
pub type Press = released | waiting(from: PointerEvent) | dragging | scrolling

// A browser that scrolls usually cancels the pointer, but not if the page was too busy to hear the
// swipe until it was over. So the page tells a drag from a scroll as the browser does.
pub fn Press.follow(edit self, event: PointerEvent) {
  :waiting(from) = self else return
  (across, down) = (event.client_x - from.client_x, event.client_y - from.client_y)
  if event.id != from.id or across.hypot(down) <= tap_slack { return }
  self = if across.abs() > down.abs() { :dragging } else { :scrolling }
}
