import browser
import icons { Icon }
import ./pointer { Press }

// The labels of two buttons that move a slider by one, since it may have fewer pixels than values.
pub data Buttons { less: Text, more: Text }

// A whole number from `least` to `most`. It's only set when the slider is let go, since each change
// may begin the pass again. If `speaks_unit` is false, a screen reader is given the bare number.
pub view Slider(
  input_id: HtmlName,
  label: Str,
  current: Int,
  least: Int,
  most: Int,
  describe: fn(Int) -> Text,
  buttons: Buttons? = none,
  speaks_unit: Bool = true,
  on.set: Int,
  ...div,
) {
  // The browser moves the thumb to a finger as it lands. Even if it then takes that finger for a
  // scroll, it may go on moving the thumb until the touch ends, so the press lasts until then.
  var press = Press()
  var held_at: Int? = none
  live shown = @held_at else current
  live reading = describe(@shown)

  task follow_current {
    restart on current

    @held_at = none
  }

  <div class="slider" ...>
    <label for={input_id}>{label}</label>
    if buttons is some(labels) {
      <button
        class="ghost small icon"
        aria-label={labels.less}
        disabled={current == least}
        on.click={on.set(current - 1)}
      >
        <Icon name={icons.minus}/>
      </button>
    }
    <input
      id={input_id}
      type="range"
      min={least}
      max={most}
      value={@shown}
      aria-valuetext={if speaks_unit { some(@reading) } else { none }}
      on.input={
        if @press.is_scrolling() { put_back(event.handle, current) } else { @held_at = value }
      }
      on.change={on.set(value)}
      on.pointerdown={@press.land(event)}
      on.mousedown={_ = @press.hold()}
      on.pointermove={
        @press.move(event)
        if @press.is_scrolling() { @held_at = none }
      }
      on.pointercancel={
        @press.cancel()
        @held_at = none
      }
      on.touchend={_ = @press.lift()}
      on.touchcancel={_ = @press.lift()}
    />
    if buttons is some(labels) {
      <button
        class="ghost small icon"
        aria-label={labels.more}
        disabled={current == most}
        on.click={on.set(current + 1)}
      >
        <Icon name={icons.plus}/>
      </button>
    }
    <output>{@reading}</output>
  </div>
}

// No var has changed, so the page wouldn't draw the thumb again by itself.
fn put_back(moved: EventHandle, current: Int) {
  if browser.event_of(moved)?.target?.as<HTMLInputElement>() is some(input) {
    input.value = "{current}"
  }
}
