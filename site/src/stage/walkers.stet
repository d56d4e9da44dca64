// Everything in the room that moves with the music.
import ../player
import ../rules/room { Spot }
import ../rules/score { Part }
import ../rules/time { second }
import ../rules/twin { Name, Twin }
import ../studio
import ./drawing
import ./figure { Figure }
import ./perspective { project, standing_at }
import ./pose { Pose, afterglow }

const ripple_lasts = 7 * second / 10
const spotlight_lasts = 2 * second

// Feet that are this close in the picture's height look to be on one spot. It's a shadow's depth.
const spot_depth = 12.0

data Walker { key name: Name, spot: Spot, pose: Pose }

live walkers = List.filled_by(studio.piece.twins.size, i => walker_now(i))

fn walker_now(i: Int) -> Walker {
  twin = studio.piece.twins[i]
  if i == studio.chosen and drawing.tip is some(spot) {
    stride = (F64(spot.x + spot.y / 3) / 15.0).sin()
    return Walker {
      name: twin.name,
      spot,
      pose: Pose { presence: :walking, progress: 1.0, stride },
    }
  }

  now = pose.at(studio.score.parts[i], player.position)
  spot = studio.piece.course(twin).spot_at(now.progress)
  Walker { name: twin.name, spot, pose: now }
}

// Nearer twins are drawn over the others, but the chosen one comes in front of any on its own spot.
fn nearness(walker: Walker) -> F64 {
  project(walker.spot).y + if walker.name == studio.chosen_twin.name { spot_depth } else { 0.0 }
}

pub live meeting_glow = if player.has_begun {
  afterglow(player.position - studio.score.meeting, spotlight_lasts)
} else {
  0.0
}

pub view Walkers() {
  for i, twin in studio.piece.twins {
    if player.has_begun { <Ripples twin={twin} part={studio.score.parts[i]}/> }
  }
  if @meeting_glow > 0.0 { <Spotlights/> }
  for walker in @walkers.sorted_by(walker => nearness(walker)) {
    <g
      class="walker twin-{walker.name.name}"
      class.silent={player.has_begun and walker.pose.presence != :walking}
      transform={standing_at(walker.spot)}
      on.pointerdown={drawing.grab(walker.name, walker.spot)}
    >
      <Figure
        stride={walker.pose.stride}
        song={if player.has_begun { walker.pose.song } else { 0.0 }}
      />
    </g>
  }
}

// A ring spreads from each footprint as its note is played.
view Ripples(twin: Twin, part: Part) {
  for step in part.steps key step.index {
    glow = afterglow(player.position - step.onset, ripple_lasts)
    if step.note is none or glow == 0.0 { continue }
    footprint = studio.piece.course(twin).footprint(step.index)
    radius = 62.0 - 48.0 * glow * glow
    <ellipse
      class="ripple twin-{twin.name.name}"
      rx={radius}
      ry={radius / 3.0}
      opacity={glow}
      transform={standing_at(footprint)}
    />
  }
}

view Spotlights() {
  <linearGradient id="beam" x1="0" y1="0" x2="0" y2="1">
    <stop offset="0" stop-color="#fff3c9" stop-opacity="0"/>
    <stop offset="1" stop-color="#ffd76a" stop-opacity="0.6"/>
  </linearGradient>
  for walker in @walkers {
    <g class="spotlight" opacity={@meeting_glow} transform={standing_at(walker.spot)}>
      <path fill="url(#beam)" d="M-12 -300H12L54 0A54 17 0 0 1 -54 0Z"/>
      <ellipse rx="54" ry="17"/>
    </g>
  }
}
