import icons { Icon }

// A whole number from `least` to `most`, which is only set when the slider is let go. A slider may
// have fewer pixels than values, so the buttons, `less` and `more`, are there to set it exactly.
pub view Slider(
  input_id: HtmlName,
  label: Str,
  current: Int,
  least: Int,
  most: Int,
  less: Str,
  more: Str,
  describe: fn(Int) -> Text,
  on.set: Int,
  ...div,
) {
  var held_at: Int? = none
  live shown = @held_at else current

  task follow_current {
    restart on current

    @held_at = none
  }

  <div class="slider" ...>
    <label for={input_id}>{label}</label>
    <button
      class="ghost small icon"
      aria-label={less}
      disabled={current == least}
      on.click={on.set(current - 1)}
    >
      <Icon name={icons.minus}/>
    </button>
    <input
      id={input_id}
      type="range"
      min={least}
      max={most}
      value={@shown}
      aria-valuetext={describe(@shown)}
      on.input={@held_at = value}
      on.change={on.set(value)}
    />
    <button
      class="ghost small icon"
      aria-label={more}
      disabled={current == most}
      on.click={on.set(current + 1)}
    >
      <Icon name={icons.plus}/>
    </button>
    <output>{describe(@shown)}</output>
  </div>
}
