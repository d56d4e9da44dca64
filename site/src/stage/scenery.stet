// The empty room. Its two doors are the same door, and its three windows the same window.
import ../svg
import ./perspective { Wall, back_wall, floor_point, left_wall, right_wall }

const tiles_across = 10

pub view Scenery() {
  <g aria-hidden="true">
    <Plaster wall={left_wall} shade={0.16}/>
    <Plaster wall={back_wall} shade={0.0}/>
    <Plaster wall={right_wall} shade={0.24}/>
    <Door wall={back_wall} from={0.025} to={0.08}/>
    <Door wall={right_wall} from={0.4} to={0.9}/>
    <Casement wall={left_wall} from={0.2} to={0.58}/>
    <Casement wall={back_wall} from={0.24} to={0.36}/>
    <Casement wall={back_wall} from={0.62} to={0.84}/>
    <Floor/>
  </g>
}

// These are drawn over the twins and their stars, which can reach past the floor's edge.
pub view CornerLabels() {
  <g aria-hidden="true">
    <text class="tiny" x="180" y="120">"tiny and quick"</text>
    <text class="huge" x="870" y="554">"huge and slow"</text>
  </g>
}

// A rectangle on a wall, given in fractions of that wall.
fn panel(wall: Wall, from: F64, to: F64, bottom: F64, top: F64) -> Text {
  svg.points([
    wall.point(from, bottom),
    wall.point(to, bottom),
    wall.point(to, top),
    wall.point(from, top),
  ])
}

view Plaster(wall: Wall, shade: F64) {
  <polygon class="plaster" points={panel(wall, 0.0, 1.0, 0.0, 1.0)}/>
  <polygon class="wainscot" points={panel(wall, 0.0, 1.0, 0.0, 0.24)}/>
  for bottom in [0.0, 0.24, 0.975] key "{bottom}" {
    <polygon class="molding" points={panel(wall, 0.0, 1.0, bottom, bottom + 0.025)}/>
  }
  <polygon opacity={shade} points={panel(wall, 0.0, 1.0, 0.0, 1.0)}/>
}

view Door(wall: Wall, from: F64, to: F64) {
  margin = (to - from) * 0.2
  knob = wall.point(from + margin / 2.0, 0.34)

  <polygon class="door" points={panel(wall, from, to, 0.0, 0.74)}/>
  <polygon class="door-panel" points={panel(wall, from + margin, to - margin, 0.07, 0.3)}/>
  <polygon class="door-panel" points={panel(wall, from + margin, to - margin, 0.38, 0.67)}/>
  <circle class="knob" cx={knob.x} cy={knob.y} r={(wall.point(from, 0.0).y - knob.y) / 26.0}/>
}

view Casement(wall: Wall, from: F64, to: F64) {
  middle = (from + to) / 2.0

  for left in [from, middle] key "{left}" {
    <polygon class="pane" points={panel(wall, left, left + middle - from, 0.4, 0.62)}/>
    <polygon class="pane" points={panel(wall, left, left + middle - from, 0.62, 0.84)}/>
  }
}

// A square of the floor, given in tiles.
fn square(column: Int, row: Int, tiles: Int) -> Text {
  corners = [
    (column, row),
    (column + tiles, row),
    (column + tiles, row + tiles),
    (column, row + tiles),
  ]
  svg.points(
    corners.map(((x, y)) => floor_point(F64(x) / F64(tiles_across), F64(y) / F64(tiles_across)))
  )
}

view Floor() {
  <linearGradient id="slant" x1="0.15" y1="0" x2="1" y2="1">
    <stop offset="0" stop-color="#16304a"/>
    <stop offset="0.5" stop-color="#26213f"/>
    <stop offset="1" stop-color="#4a2234"/>
  </linearGradient>
  <polygon class="floor" fill="url(#slant)" points={square(0, 0, tiles_across)}/>
  for row in 0..tiles_across {
    for column in 0..tiles_across {
      if (row + column) % 2 == 0 { <polygon class="tile" points={square(column, row, 1)}/> }
    }
  }
}
