import ../rules/melody { Melody }
import ../rules/twin { Twin }
import ../rules/walk { Walk, leg_count }
import ../svg
import ./perspective { project, standing_at }

// A walk, with a footprint where each note is played and a star at the marked one.
pub view Trail(twin: Twin, melody: Melody, is_chosen: Bool) {
  <g class="trail twin-{twin.name.name}" class.chosen={is_chosen}>
    <polyline points={svg.points(twin.walk.spots.map(project))}/>
    <Arrowhead walk={twin.walk}/>
    for step, note in melody.steps key step {
      if note is not none {
        <ellipse rx="4.5" ry="3" transform={at_step(twin.walk, melody, step)}/>
      }
    }
    <polygon
      class="star"
      points={svg.star}
      transform="{at_step(twin.walk, melody, melody.mark)} scale(1.5)"
    />
  </g>
}

fn at_step(walk: Walk, melody: Melody, step: Int) -> Text {
  standing_at(walk.footprint(step, melody.steps.size))
}

view Arrowhead(walk: Walk) {
  end = walk.spots[leg_count]
  before = walk.spots.last_where(spot => spot != end) else return
  heading = project(end) - project(before)

  <path
    d="M-9 -6L0 0L-9 6"
    transform="{standing_at(end)} rotate({heading.y.atan2(heading.x).to_degrees()})"
  />
}
