// The whole pass at a glance, with a playhead to drag.
import ../player
import ../pointer { Press }
import ../rules/score { Part }
import ../rules/time { in_seconds, second, seconds }
import ../rules/twin { Name }
import ../studio
import ../svg
import ./chart { Chart }
import ./swing_and_pace { SwingAndPace }

const key_stride = second / 4

var window_width = Window.size().0

// On a phone the chart is drawn narrower, so that its words and dots don't shrink.
live layout = Chart(studio.score, if @window_width < 520 { 340.0 } else { 600.0 })
live knot = @layout.thread(studio.score.parts[0])[studio.piece.melody.mark]

task follow_window {
  loop {
    await Window.wait_for(["resize"])
    @window_width = Window.size().0
  }
}

pub view Tangle() {
  live marked_note = studio.piece.melody.note_number(studio.piece.melody.mark)

  <section class="panel" aria-labelledby="tangle-title">
    <header>
      <h2 id="tangle-title">"The tangle"</h2>
      <p>"Threads touch when twins are in step. Drag to move through time."</p>
    </header>
    <Timeline/>
    <footer class="row">
      <p id="meeting">
        "They meet on "
        <b>"note {@marked_note}"</b>
        " at "
        <b>{in_seconds(studio.score.meeting)}</b> "."
      </p>
      <SwingAndPace/>
    </footer>
  </section>
}

view Timeline() {
  var press = Press()

  fn seek(event: PointerEvent) {
    player.seek(@layout.time_at(event.x * @layout.width / event.width))
  }

  <svg
    id="tangle"
    viewBox="0 0 {@layout.width} {chart.height}"
    tabindex="0"
    role="slider"
    aria-label="Playhead"
    aria-valuemin="0"
    aria-valuemax={seconds(@layout.length).round_to(1)}
    aria-valuenow={seconds(player.position).round_to(1)}
    on.pointerdown={@press.land(event)}
    on.mousedown={if @press.hold() is some(landing) { seek(landing) }}
    on.pointermove={if @press.drag(event) { seek(event) }}
    on.pointerup={if @press.lift() is not none { seek(event) }}
    on.pointercancel={@press.cancel()}
    on.keydown.left.prevent={player.seek(player.position - key_stride)}
    on.keydown.right.prevent={player.seek(player.position + key_stride)}
  >
    <Guides/>
    for i, twin in studio.piece.twins {
      <Thread name={twin.name} part={studio.score.parts[i]} lane_y={@layout.lane_y(i)}/>
    }
    <polygon class="knot" points={svg.star} transform={svg.place(@knot, scale: 0.9)}/>
    <path class="playhead" d="M{@layout.x(player.position)} 2V{chart.bottom}"/>
  </svg>
}

view Guides() {
  if studio.score.parting is some(parting) {
    <path
      class="together"
      d="M{@knot.x} {chart.top}H{@layout.x(parting)}V{chart.bottom}H{@knot.x}Z"
    />
  }
  for label in @layout.labeled_seconds() {
    x = @layout.x(label * second)
    <path class="rule" d="M{x} {chart.top}V{chart.bottom}"/>
    <text class="time" x={x} y={chart.height - 3.0}>"{label} s"</text>
  }
  <text y={chart.top + 4.0}>"ahead"</text>
  <text y={@layout.threads_bottom() + 3.0}>"behind"</text>
  <path
    class="crosshair"
    d="M{@knot.x} {chart.top}V{chart.bottom}M{chart.left} {@knot.y}H{@layout.right()}"
  />
}

view Thread(name: Name, part: Part, lane_y: F64) {
  live points = @layout.thread(part)

  <g class="thread twin-{name.name}">
    <polyline points={svg.points(@points)}/>
    <text y={lane_y + 3.5}>{name.label}</text>
    <path class="lane" d="M{@layout.x(part.entrance())} {lane_y}H{@layout.x(part.exit())}"/>
    for step in part.steps key step.index {
      if step.note is none { continue }
      start = @points[step.index]
      <g class="beat" class.played={step.onset < player.position}>
        <circle cx={start.x} cy={start.y} r="2.1"/>
        <path d="M{start.x} {lane_y - 4.0}v8"/>
      </g>
    }
  </g>
}
