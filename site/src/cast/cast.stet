// The list of twins, with each one's tempo curve and the entrance that was worked out for it.
import icons { Icon }
import ../rules/room { Pace, tempo }
import ../rules/score { Part, Step }
import ../rules/time { in_seconds }
import ../rules/twin { Twin }
import ../rules/vector { Vector }
import ../studio
import ../svg
import ./twin_controls { TwinControls, random_walk }

const curve_width = 200.0
const curve_height = 36.0
const height_per_doubling = 11.0

pub view Cast() {
  <section class="panel cast" aria-labelledby="cast-title">
    <header>
      <h2 id="cast-title">"The twins"</h2>
      <p>"Each walk is a tempo curve."</p>
      <button class="ghost small" disabled={studio.piece.free_name() is none} on.click={add_twin()}>
        <Icon name={icons.plus}/>"Add a twin"
      </button>
    </header>
    <ul>
      for i, twin in studio.piece.twins { <li><Row twin={twin} part={studio.score.parts[i]}/></li> }
    </ul>
    <TwinControls/>
  </section>
}

fn add_twin() {
  name = studio.piece.free_name() else return
  studio.change(piece => piece.add_twin(random_walk()))
  studio.choose(name)
}

view Row(twin: Twin, part: Part) {
  <button
    class="plain member twin-{twin.name.name}"
    aria-pressed={twin.name == studio.chosen_twin.name}
    on.click={studio.choose(twin.name)}
  >
    <strong>{twin.name.label}</strong>
    <TempoCurve part={part} pace={studio.piece.pace} mark={studio.piece.melody.mark}/>
    <span class="tempos">{describe_tempos(part)}</span>
    <span class="entrance">"enters at " <b>{in_seconds(part.entrance())}</b></span>
  </button>
}

// The slowest and the quickest that the twin goes.
fn describe_tempos(part: Part) -> Text {
  tempos = part.steps.map(step => tempo(step.length)).sorted()
  (slowest, quickest) = (tempos[0], tempos[tempos.size - 1])
  if slowest == quickest { "{slowest} bpm" } else { "{slowest}–{quickest} bpm" }
}

// Tempo runs upward, and the line through the middle is the room's pace.
view TempoCurve(part: Part, pace: Pace, mark: Int) {
  points = part.steps.map(step => curve_point(step, part.steps.size, pace))

  <svg viewBox="-6 0 {curve_width + 12.0} {curve_height}" aria-hidden="true">
    <line x2={curve_width} y1={curve_height / 2.0} y2={curve_height / 2.0}/>
    <polyline points={svg.points(points)}/>
    <polygon points={svg.star} transform={svg.place(points[mark], scale: 0.6)}/>
  </svg>
}

fn curve_point(step: Step, step_count: Int, pace: Pace) -> Vector {
  doublings = (F64(room.middle.step_time(pace)) / F64(step.length)).log2()
  Vector(
    curve_width * F64(step.index) / F64(step_count - 1),
    curve_height / 2.0 - doublings * height_per_doubling,
  )
}
