// Drawing a walk, either on the bare floor or by leading a twin around.
import ../player
import ../pointer
import ../rules/room { Spot }
import ../rules/twin { Name }
import ../rules/vector { Vector }
import ../studio
import ./perspective { project, spot_under }
import ./plotting
import ./stroke { Stroke }

// `grip` leads from the pointer to the feet of the twin that it holds, in the picture's units.
data Pen { landing: PointerEvent, grip: Vector, stroke: Stroke, has_moved: Bool = false }

var pen: Pen? = none

// A press on a twin is noted here, on its way up to the room's own handler.
var grabbed: (Name, Spot)? = none

pub live tip: Spot? = if not studio.is_drawing_walk {
  none
} else if studio.is_drawing_by_keys {
  plotting.cross
} else {
  @pen?.stroke.tip
}

pub fn grab(name: Name, feet: Spot) { @grabbed = (name, feet) }

pub fn press(event: PointerEvent) {
  claim never uses Storage.set
  claim never uses studio.change_draft

  held = @grabbed.take()
  if not pointer.may_draft(event) { return }
  point = in_picture(event)
  (name, start) = held else (studio.chosen_twin.name, spot_under(point))
  grip = if held is none { Vector(0.0, 0.0) } else { project(start) - point }
  studio.choose(name)
  studio.begin_draft(:floor, event.id)
  @pen = Pen { landing: event, grip, stroke: Stroke(start) }
}

pub fn move(event: PointerEvent) {
  // All that a move can do to the piece is redraw, in the draft, the twin that the press chose.
  claim never uses studio.change_draft except [studio.draft_walk]
  claim never uses Storage.set
  claim never uses studio.choose

  if not pointer.is_drafting(:floor, event) { return }
  var moved = @pen else return
  if not moved.has_moved and pointer.is_still_a_click(moved.landing, event) { return }

  moved.has_moved = true
  moved.stroke.extend(spot_under(in_picture(event) + moved.grip))
  studio.draft_walk(moved.stroke.walk())
  @pen = moved
}

fn in_picture(event: PointerEvent) -> Vector {
  Vector(event.x, event.y) * (perspective.width / event.width)
}

// The twin sings as it's led, at the tempo of wherever it is, so that a walk can be drawn by ear.
task sing_along {
  run while studio.is_drawing_walk

  var step = 0
  while @tip is some(spot) {
    length = spot.step_time(studio.piece.pace)
    if studio.piece.melody.note_at(step) is some(degree) { player.audition(degree, length) }
    step = (step + 1) % studio.piece.melody.steps.size
    await sleep(length * 1us)
  }
}
