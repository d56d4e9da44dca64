// The melody as a piano roll, with a star to choose above each note.
import icons { Icon }
import ../player
import ../rules/melody { Melody, degree_count }
import ../rules/passage { Passage }
import ../rules/scale { Scale }
import ../studio
import ./scrolling
import ./writing

pub view Roll() {
  <section class="panel" aria-labelledby="roll-title">
    <header>
      <h2 id="roll-title">"The melody"</h2>
      <p>"Click to write or erase a note. Click the star above one to meet there."</p>
    </header>
    <div class="roll">
      <div class="pitches" aria-hidden="true">
        for degree in reverse 0..degree_count {
          <span>{studio.piece.scale.note_name(degree)}</span>
        }
      </div>
      <div
        id="scroller"
        class="scroller"
        style.--steps={studio.piece.melody.steps.size}
        style.--narrowest-for-mouse="{scrolling.narrowest_for_mouse}px"
        style.--narrowest-for-finger="{scrolling.narrowest_for_finger}px"
      >
        <Stars tune={studio.piece.melody}/>
        <Grid tune={studio.piece.melody} scale={studio.piece.scale} passage={studio.piece.passage}/>
      </div>
    </div>
    <Controls tune={studio.piece.melody}/>
  </section>
}

view Stars(tune: Melody) {
  <div class="stars" role="radiogroup" aria-label="The note to meet on">
    for step, note in tune.steps key step {
      if note is none { continue }
      <input
        type="radio"
        name="mark"
        aria-label="Meet on note {tune.note_number(step)}"
        style.grid-column={step + 1}
        checked={step == tune.mark}
        on.change={writing.mark(step)}
      />
    }
  </div>
}

view Grid(tune: Melody, scale: Scale, passage: Passage) {
  <div
    id="grid"
    tabindex="0"
    role="application"
    aria-label="Notes. The arrow keys move and write, Delete erases, and Enter moves the star."
    on.pointerdown={writing.land(event)}
    on.mousedown={writing.hold()}
    on.pointermove={writing.move(event)}
    on.pointerup={writing.lift(event)}
    on.pointercancel={writing.cancel(event)}
    on.keydown={writing.press_key(event)}
  >
    for degree in 0..degree_count {
      if scale.is_tonic(degree) {
        <div class="tonic" style.grid-row={degree_count - degree}></div>
      }
    }
    if passage.length > 0 {
      span = passage.span(tune)
      <div
        class="together"
        style.grid-column-start={span.first + 1}
        style.grid-column-end={span.end + 1}
      ></div>
    }
    <div class="meeting" style.grid-column={tune.mark + 1}></div>
    <div id="cursor" class="cursor" style.grid-column={writing.cursor + 1}></div>
    for step, note in tune.steps key step {
      degree = note else continue
      <div
        class="note"
        class.marked={step == tune.mark}
        style.grid-column={step + 1}
        style.grid-row={degree_count - degree}
      >
        <span class="sr-only">"{step + 1}: {scale.note_name(degree)}"</span>
      </div>
    }
    if player.has_begun { <Places/> }
    <p class="sr-only" role="status">
      "Step {writing.cursor + 1}: "
      if tune.note_at(writing.cursor) is some(degree) { {scale.note_name(degree)} } else { "rest" }
    </p>
  </div>
}

// A ring for each twin, round the note that it's playing. They nest when twins share a note.
view Places() {
  for i, twin in studio.piece.twins {
    step = studio.score.parts[i].note_sounding(player.position) else continue
    degree = step.note else continue
    <div
      class="place twin-{twin.name.name}"
      style.--ring={i}
      style.grid-column={step.index + 1}
      style.grid-row={degree_count - degree}
    ></div>
  }
}

view Controls(tune: Melody) {
  <footer class="row">
    <select
      aria-label="Scale"
      value={studio.piece.scale}
      on.change={studio.change(piece => piece.scale = value)}
    >
      for choice in Scale.all { <option value={choice.name}>{choice.label}</option> }
    </select>
    <button
      class="ghost small icon"
      aria-label="Remove a bar"
      disabled={not tune.can_remove_bar()}
      on.click={studio.change(piece => piece.melody.remove_bar())}
    >
      <Icon name={icons.minus}/>
    </button>
    <span>{tune.bar_count().with_noun("bar", "bars")}</span>
    <button
      class="ghost small icon"
      aria-label="Add a bar"
      disabled={not tune.can_add_bar()}
      on.click={studio.change(piece => piece.melody.add_bar())}
    >
      <Icon name={icons.plus}/>
    </button>
    <button
      class="ghost small end"
      disabled={tune.note_count() == 1}
      on.click={studio.change(piece => piece.melody.clear())}
    >
      <Icon name={icons.eraser}/>"Clear"
    </button>
  </footer>
}
