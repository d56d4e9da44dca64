// Drawing a walk with the keys. The arrows move a cross, and the walk runs straight from each
// corner that Enter puts down to the next, and on to the cross.
import ../rules/room { Spot }
import ../rules/vector { Vector }
import ../rules/walk { Walk }
import ../studio

const stride = 25.0

pub var cross = room.middle
var corners = List<Spot>()

pub fn press_key(event: KeyEvent) {
  // All that a key can do to the piece is redraw the chosen twin in a draft, and keep that.
  claim never uses studio.change_draft except [studio.draft_walk]
  claim never uses Storage.set except [studio.finish_draft]
  claim never uses studio.choose

  if event.alt or event.ctrl or event.meta { return }
  match event.key {
    "ArrowLeft" => move_cross(Vector(-stride, 0.0))
    "ArrowRight" => move_cross(Vector(stride, 0.0))
    "ArrowUp" => move_cross(Vector(0.0, -stride))
    "ArrowDown" => move_cross(Vector(0.0, stride))
    "Enter" => if not event.repeat { put_corner() }
    else => return
  }

  event.prevent_default()
  if studio.is_drawing_by_keys { studio.draft_walk(Walk.along(@corners + [@cross])) }
}

fn move_cross(by: Vector) { @cross = Spot.nearest(@cross.point() + by) }

// The first corner begins the walk, and a second on one spot ends it.
fn put_corner() {
  if not studio.is_drawing_by_keys {
    studio.begin_draft(:floor, none)
    @corners = [@cross]
  } else if @corners.last() == @cross {
    finish()
  } else {
    @corners.push(@cross)
  }
}

pub fn finish() {
  if studio.is_drawing_by_keys { studio.finish_draft() }
}
