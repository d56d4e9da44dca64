// The passage's three settings, and how long they keep the twins together.
import icons { Icon }
import ../rules/melody { most_steps }
import ../rules/passage { Passage, longest_ease, quickest_tempo, slowest_tempo }
import ../studio
import ../rules/room

table Setting | label: Str | least: Int    | most: Int      | less: Str         | more: Str {
  length      | "Length"   | 0             | most_steps     | "Shorter passage" | "Longer passage"
  tempo       | "Tempo"    | slowest_tempo | quickest_tempo | "Slower passage"  | "Quicker passage"
  ease        | "Ease"     | 0             | longest_ease   | "Less ease"       | "More ease"
}

fn Setting.value_in(self, passage: Passage) -> Int {
  match self {
    :length => passage.length
    :tempo => passage.tempo
    :ease => passage.ease
  }
}

fn Setting.set(self, value: Int) {
  studio.change(piece => match self {
    :length => piece.passage.length = value
    :tempo => piece.passage.tempo = value
    :ease => piece.passage.ease = value
  })
}

fn Setting.describe(self, value: Int) -> Text {
  if self != :tempo { return value.with_noun("eighth", "eighths") }
  "{value}%, {room.tempo(Passage { tempo: value }.step_time(studio.piece.pace))} bpm"
}

pub view PassageSettings() {
  <section class="panel passage" aria-labelledby="passage-title">
    <h2 id="passage-title">"The passage"</h2>
    for setting in Setting.all { <Slider setting={setting}/> }
    <p id="parting">
      if studio.score.parting is some(time) {
        "They stay together until " <b>{room.in_seconds(time)}</b> "."
      } else {
        "Give it a length to keep them together."
      }
    </p>
  </section>
}

// As with the pace, the piece only changes when the slider is let go. A slider may have fewer
// pixels than values, so the buttons are there to set it exactly.
view Slider(setting: Setting) {
  var held_at: Int? = none
  live current = setting.value_in(studio.piece.passage)
  live shown = @held_at else @current

  task follow_piece {
    restart on @current

    @held_at = none
  }

  <div class="setting {setting.name}">
    <label for="passage-{setting.name}">{setting.label}</label>
    <button
      class="ghost small icon"
      aria-label={setting.less}
      disabled={@current == setting.least}
      on.click={setting.set(@current - 1)}
    >
      <Icon name={icons.minus}/>
    </button>
    <input
      id="passage-{setting.name}"
      type="range"
      min={setting.least}
      max={setting.most}
      value={@shown}
      aria-valuetext={setting.describe(@shown)}
      on.input={@held_at = value}
      on.change={setting.set(value)}
    />
    <button
      class="ghost small icon"
      aria-label={setting.more}
      disabled={@current == setting.most}
      on.click={setting.set(@current + 1)}
    >
      <Icon name={icons.plus}/>
    </button>
    <output>{setting.describe(@shown)}</output>
  </div>
}
