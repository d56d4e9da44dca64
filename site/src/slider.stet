import browser
import icons { Icon }
import ./pointer { Press }

// A whole number from `least` to `most`, which is only set when the slider is let go. A slider may
// have fewer pixels than values, so the buttons, `less` and `more`, are there to set it exactly.
pub view Slider(
  input_id: HtmlName,
  label: Str,
  current: Int,
  least: Int,
  most: Int,
  less: Str,
  more: Str,
  describe: fn(Int) -> Text,
  on.set: Int,
  ...div,
) {
  var held_at: Int? = none
  live shown = @held_at else current

  <div class="slider" ...>
    <label for={input_id}>{label}</label>
    <button
      class="ghost small icon"
      aria-label={less}
      disabled={current == least}
      on.click={on.set(current - 1)}
    >
      <Icon name={icons.minus}/>
    </button>
    <Track
      id={input_id}
      current={current}
      least={least}
      most={most}
      held_at={edit @held_at}
      aria-valuetext={describe(@shown)}
      on.set={on.set(value)}
    />
    <button
      class="ghost small icon"
      aria-label={more}
      disabled={current == most}
      on.click={on.set(current + 1)}
    >
      <Icon name={icons.plus}/>
    </button>
    <output>{describe(@shown)}</output>
  </div>
}

// The part that slides. `held_at` is where its thumb is while it's being held.
pub view Track(current: Int, least: Int, most: Int, edit held_at: Int?, on.set: Int, ...input) {
  // The browser moves the thumb to a finger as it lands. Even if it then takes that finger for a
  // scroll, it may go on moving the thumb until the touch ends, so the press lasts until then.
  var press = Press()
  live shown = @held_at else current

  task follow_current {
    restart on current

    @held_at = none
  }

  <input
    type="range"
    min={least}
    max={most}
    value={@shown}
    on.input={
      if @press.is_scrolling() { put_back(event.handle, current) } else { @held_at = value }
    }
    on.change={on.set(value)}
    on.pointerdown={@press.land(event)}
    on.mousedown={_ = @press.hold()}
    on.pointermove={
      @press.move(event)
      if @press.is_scrolling() { @held_at = none }
    }
    on.pointercancel={
      @press.cancel()
      @held_at = none
    }
    on.touchend={_ = @press.lift()}
    on.touchcancel={_ = @press.lift()}
    ...
  />
}

// No var has changed, so the page wouldn't draw the thumb again by itself.
fn put_back(moved: EventHandle, current: Int) {
  if browser.event_of(moved)?.target?.as<HTMLInputElement>() is some(input) {
    input.value = "{current}"
  }
}
