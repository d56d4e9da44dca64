// The chosen twin's sound, and the ways to change its walk without drawing.
import icons { Icon }
import random
import widgets/toasts
import ../rules/room { Shift }
import ../rules/routes { Route }
import ../rules/twin { Instrument, Name, Register, Twin }
import ../rules/walk { Walk }
import ../studio

// How far Quicker and Slower move a walk, which changes its tempo by about a tenth.
table Nudge | distance: Shift {
  quicker   | -55
  slower    | 55
}

pub view TwinControls() {
  twin = studio.chosen_twin

  <div class="controls twin-{twin.name.name}" role="group" aria-label={twin.name.label}>
    <h3>"{twin.name.label}’s voice"</h3>
    <div class="row">
      <select
        aria-label="Instrument"
        value={twin.instrument}
        on.change={studio.change(piece => piece.set_instrument(studio.chosen, value))}
      >
        for instrument in Instrument.all {
          <option value={instrument.name}>{instrument.label}</option>
        }
      </select>
      <select
        aria-label="Octave"
        value={twin.register}
        on.change={studio.change(piece => piece.set_register(studio.chosen, value))}
      >
        for register in Register.all { <option value={register.name}>{register.label}</option> }
      </select>
      <button
        class="ghost small end remove"
        data-every-label={Name.all.map(name => "Remove {name.label}").join("\n")}
        disabled={not studio.piece.can_remove_twin()}
        on.click={studio.change(piece => piece.remove_twin(studio.chosen))}
      >
        "Remove {twin.name.label}"
      </button>
    </div>
    <h3>"{twin.name.label}’s walk"</h3>
    <WalkButtons twin={twin}/>
  </div>
}

view WalkButtons(twin: Twin) {
  // No button here changes the piece, except by redrawing the chosen twin's walk.
  claim never uses Storage.set except [studio.set_walk]
  claim never uses studio.choose

  <div class="row">
    for route in Route.all {
      <button class="small" on.click={studio.set_walk(route.walk(twin.name))}>{route.label}</button>
    }
  </div>
  <div class="row">
    <button class="ghost small" on.click={nudge(twin, :quicker)}>
      <Icon name={icons.rabbit}/>"Quicker"
    </button>
    <button class="ghost small" on.click={nudge(twin, :slower)}>
      <Icon name={icons.turtle}/>"Slower"
    </button>
    <button class="ghost small" on.click={studio.set_walk(twin.walk.reversed())}>
      <Icon name={icons.arrow_left_right}/>"Reverse"
    </button>
    <button class="ghost small" on.click={studio.set_walk(random_walk())}>
      <Icon name={icons.dices}/>"Wander"
    </button>
  </div>
}

fn nudge(twin: Twin, way: Nudge) {
  // The walk is shifted whole, or else it's left alone.
  claim studio.set_walk.calls.size == if twin.walk.shifted(way.distance) is none { 0 } else { 1 }
  claim before studio.set_walk(walk) { twin.walk.shifted(way.distance) == walk }

  if twin.walk.shifted(way.distance) is some(walk) {
    studio.set_walk(walk)
  } else {
    toasts.show("{twin.name.label} can go no {way.name}.")
  }
}

pub fn random_walk() -> Walk {
  var rng = random.new(Random.below(1 << 30))
  routes.wander(edit rng)
}
