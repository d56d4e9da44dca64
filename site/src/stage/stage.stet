// The room with the twins in it, and their walks on its floor.
import ../studio
import ./perspective
import ./scenery { Scenery }
import ./trail { Trail }
import ./walkers { Walkers }

pub view Stage() {
  <section class="stage" aria-label="The room" style.--glow="{walkers.meeting_glow * 100.0}%">
    <svg
      id="room"
      viewBox="0 0 {perspective.width} {perspective.height}"
      role="img"
      aria-label="A slanted room with {studio.piece.twins.size} twins in it"
    >
      <Scenery/>
      for twin in studio.piece.twins { <Trail twin={twin} melody={studio.piece.melody}/> }
      <Walkers/>
    </svg>
  </section>
}
