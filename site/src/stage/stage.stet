// The room with the twins in it, and their walks on its floor.
import ../rules/melody { Melody }
import ../rules/room { Spot, life_size }
import ../rules/twin { Twin }
import ../studio
import ../svg
import ./figure { Figure }
import ./perspective { project }
import ./scenery { Scenery }

pub view Stage() {
  <section class="stage" aria-label="The room">
    <svg
      id="room"
      viewBox="0 0 {perspective.width} {perspective.height}"
      role="img"
      aria-label="A slanted room with {studio.piece.twins.size} twins in it"
    >
      <Scenery/>
      for twin in studio.piece.twins { <Trail twin={twin} melody={studio.piece.melody}/> }
      for twin in studio.piece.twins.sorted_by(twin => project(twin.walk.spots[0]).y) {
        spot = twin.walk.spots[0]
        <g
          class="walker twin-{twin.name.name}"
          transform={svg.place(project(spot), scale: scale_at(spot))}
        >
          <Figure/>
        </g>
      }
    </svg>
  </section>
}

fn scale_at(spot: Spot) -> F64 { F64(spot.size()) / F64(life_size) }

// A walk, with a footprint where each note is played and a star at the marked one.
view Trail(twin: Twin, melody: Melody) {
  <g class="trail twin-{twin.name.name}">
    <polyline points={svg.points(twin.walk.spots.map(project))}/>
    for step, note in melody.steps key step {
      spot = twin.walk.spot_at(F64(step) / F64(melody.steps.size))
      place = svg.place(project(spot), scale: scale_at(spot))
      if step == melody.mark {
        <polygon class="star" points={svg.star} transform="{place} scale(1.5)"/>
      } else if note is not none {
        <ellipse rx="5" ry="3.2" transform={place}/>
      }
    }
  </g>
}
