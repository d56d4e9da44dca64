import browser

// A mouse's release can be lost, as to a context menu, so a drag has to ask this as it goes.
pub fn is_down(event: PointerEvent) -> Bool {
  if event.touch or event.pressure > 0.0 { return true }

  // Not every browser gives a mouse a pressure.
  browser.event_of(event.handle)?.as<MouseEvent>()?.buttons != 0
}
