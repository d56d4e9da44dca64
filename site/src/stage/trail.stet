import ../rules/course { Course }
import ../rules/melody { Melody }
import ../rules/passage { Passage }
import ../rules/room { Spot, floor_width }
import ../rules/twin { Name }
import ../rules/walk { Walk, leg_count }
import ../svg
import ./perspective { project, standing_at }

// The floor is drawn warped, so a straight line on it needs several pieces.
const line_pieces = 16

// A twin crosses to the line in half a step if there's no ease, and may turn at a wall on the way.
const detour_points_per_step = 8

// The line across the slant on which the twins take the passage. In a corner it's just a dot.
pub view PassageLine(passage: Passage) {
  left = Spot { x: 0, y: floor_width }.at_depth(passage.line()).point()
  right = Spot { x: floor_width, y: 0 }.at_depth(passage.line()).point()
  spots = List.filled_by(
    line_pieces + 1,
    i => Spot.nearest(left.toward(right, F64(i) / F64(line_pieces))),
  )

  <polyline class="line" points={svg.points(spots.map(project))}/>
}

// A walk as it was drawn, and any detour from it to the passage's line. There's a footprint where
// each note is played, and a star at the marked one.
pub view Trail(name: Name, course: Course, is_chosen: Bool) {
  <g class="trail twin-{name.name}" class.chosen={is_chosen}>
    <polyline points={svg.points(course.walk.spots.map(project))}/>
    <Arrowhead walk={course.walk}/>
    if course.passage.length > 0 {
      <Detour walk={course.walk} melody={course.melody} passage={course.passage}/>
    }
    for step, note in course.melody.steps key step {
      if note is not none {
        <ellipse rx="4.5" ry="3" transform={standing_at(course.footprint(step))}/>
      }
    }
    <polygon
      class="star"
      points={svg.star}
      transform="{standing_at(course.footprint(course.melody.mark))} scale(1.5)"
    />
  </g>
}

// This doesn't take the whole course, since a new swing needn't draw it again.
view Detour(walk: Walk, melody: Melody, passage: Passage) {
  span = passage.detour(melody)
  points = List.filled_by((span.end - span.first) * detour_points_per_step + 1, i => {
    steps_taken = F64(span.first) + F64(i) / F64(detour_points_per_step)
    project(passage.spot_at(walk, melody, steps_taken / F64(melody.steps.size)))
  })

  <polyline class="detour" points={svg.points(points)}/>
}

view Arrowhead(walk: Walk) {
  end = walk.spots[leg_count]
  before = walk.spots.last_where(spot => spot != end) else return
  heading = project(end) - project(before)

  <path
    d="M-9 -6L0 0L-9 6"
    transform="{standing_at(end)} rotate({heading.y.atan2(heading.x).to_degrees()})"
  />
}
