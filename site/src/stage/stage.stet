// The room with the twins in it, and their walks on its floor.
import ../studio
import ./drawing
import ./perspective
import ./scenery { Scenery }
import ./trail { Trail }
import ./walkers { Walkers }

pub view Stage() {
  live chosen = studio.chosen_twin.name

  <section class="stage" aria-label="The room" style.--glow="{walkers.meeting_glow * 100.0}%">
    <p>
      "One melody, many speeds, and they all meet on the " <span>"★"</span> ". "
      <br/>
      "Lead a twin around, or draw "
      <b class="twin-{@chosen.name}">"{@chosen.label}’s"</b>
      " walk on the floor."
    </p>
    <svg
      id="room"
      viewBox="0 0 {perspective.width} {perspective.height}"
      role="img"
      aria-label="A slanted room with {studio.piece.twins.size} twins in it"
      on.pointerdown={drawing.press(event)}
      on.pointermove={drawing.move(event)}
      on.pointerup={if studio.is_dragging(:floor, event) { studio.finish_drag() }}
      on.pointercancel={if studio.is_dragging(:floor, event) { studio.cancel_drag() }}
    >
      <Scenery/>
      for twin in studio.piece.twins {
        <Trail twin={twin} melody={studio.piece.melody} is_chosen={twin.name == @chosen}/>
      }
      <Walkers/>
    </svg>
  </section>
}
