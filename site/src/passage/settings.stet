// The passage's three settings, and how long they keep the twins together.
import ../rules/melody { most_steps }
import ../rules/passage { Passage, longest_ease, quickest_tempo, slowest_tempo }
import ../slider { Buttons, Slider }
import ../studio
import ../rules/room
import ../rules/time { in_seconds }

table Setting | label: Str | least: Int    | most: Int      | less: Str         | more: Str {
  length      | "Length"   | 0             | most_steps     | "Shorter passage" | "Longer passage"
  tempo       | "Tempo"    | slowest_tempo | quickest_tempo | "Slower passage"  | "Quicker passage"
  ease        | "Ease"     | 0             | longest_ease   | "Less ease"       | "More ease"
}

fn Setting.value_in(self, passage: Passage) -> Int {
  match self {
    :length => passage.length
    :tempo => passage.tempo
    :ease => passage.ease
  }
}

fn Setting.set(self, value: Int) {
  studio.change(piece => match self {
    :length => piece.passage.length = value
    :tempo => piece.passage.tempo = value
    :ease => piece.passage.ease = value
  })
}

fn Setting.describe(self, value: Int) -> Text {
  if self != :tempo { return value.with_noun("eighth", "eighths") }
  "{value}%, {room.tempo(Passage { tempo: value }.step_time(studio.piece.pace))} bpm"
}

pub view PassageSettings() {
  <section class="panel passage" aria-labelledby="passage-title">
    <h2 id="passage-title">"The passage"</h2>
    for setting in Setting.all {
      <Slider
        class="setting {setting.name}"
        input_id="passage-{setting.name}"
        label={setting.label}
        current={setting.value_in(studio.piece.passage)}
        least={setting.least}
        most={setting.most}
        describe={number => setting.describe(number)}
        buttons={Buttons { less: setting.less, more: setting.more }}
        on.set={setting.set(value)}
      />
    }
    <p id="parting">
      if studio.score.parting is some(time) {
        "They stay together until " <b>{in_seconds(time)}</b> "."
      } else {
        "Give it a length to keep them together."
      }
    </p>
  </section>
}
