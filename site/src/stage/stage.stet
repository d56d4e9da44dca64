// The room with the twins in it, and their walks on its floor.
import ../pointer
import ../rules/twin { Name }
import ../studio
import ../svg
import ./drawing
import ./perspective
import ./plotting
import ./scenery { CornerLabels, Scenery }
import ./trail { PassageLine, Trail }
import ./walkers { Walkers }

pub view Stage() {
  live chosen = studio.chosen_twin.name

  <section class="stage" aria-label="The room" style.--glow="{walkers.meeting_glow * 100.0}%">
    <Words chosen={@chosen}/>
    <svg
      id="room"
      viewBox="0 0 {perspective.width} {perspective.height}"
      role="img"
      aria-label="A slanted room with {studio.piece.twins.size} twins in it"
      on.pointerdown={drawing.press(event)}
      on.pointermove={drawing.move(event)}
      on.pointerup={if pointer.is_drafting(:floor, event) { studio.finish_draft() }}
      on.pointercancel={if pointer.is_drafting(:floor, event) { studio.cancel_draft() }}
    >
      <Scenery/>
      if studio.piece.passage.length > 0 { <PassageLine passage={studio.piece.passage}/> }
      for twin in studio.piece.twins.sorted_by(twin => twin.name == @chosen) {
        <Trail
          name={twin.name}
          course={studio.piece.course(twin)}
          is_chosen={twin.name == @chosen}
        />
      }
      <Walkers/>
      <CornerLabels/>
      <path
        class="cross"
        d="M-16 0H16M0 -12V12"
        transform={svg.place(perspective.project(plotting.cross))}
      />
    </svg>
    // The room itself takes no focus, or Space would bring up the cross after a walk by mouse.
    <div
      class="keys"
      tabindex="0"
      role="application"
      aria-label="Draw a walk"
      aria-describedby="key-help"
      on.keydown={plotting.press_key(event)}
      on.blur={plotting.finish()}
    ></div>
  </section>
}

// These take the same space whoever is chosen, or the room would move under the press that chooses.
// So the welcome is laid out for every name, and only one is shown.
view Words(chosen: Name) {
  <div class="words">
    for name in Name.all {
      <p class="welcome" class.unseen={name != chosen}>
        "One melody, many speeds, and they all meet on the " <span>"★"</span> ". "
        <br/>
        "Lead a twin around, or draw "
        <b class="twin-{name.name}">"{name.label}’s"</b>
        " walk on the floor."
      </p>
    }
    <p id="key-help">
      "The arrows move the cross. Enter begins "
      <b class="twin-{chosen.name}">"{chosen.label}’s"</b>
      " walk there. "
      <br/>
      "Enter then adds a corner, and Enter twice ends it."
    </p>
  </div>
}
