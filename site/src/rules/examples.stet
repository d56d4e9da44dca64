// The pieces that come with the page.
import ./melody
import ./passage { Passage }
import ./piece { Piece }
import ./room { Pace }
import ./routes { Route, guided_by }
import ./scale { Scale }
import ./twin { Instrument, Name, Register, Twin }

pub table Example | title: Str             | summary: Str {
  eye_to_eye      | "Eye to eye"           | "Four twins, the same size for just a moment"
  crossing        | "Crossing"             | "One speeds up as one slows, after Nancarrow"
  jacques         | "Frère Jacques, late"  | "A round that only agrees on its last note"
  rain            | "Rain on the skylight" | "Six twins, circling slowly"
  arm_in_arm      | "Arm in arm"           | "Four unlike walks, held together for two bars"
  blank           | "Empty room"           | "Two twins and one note, to start your own"
}

pub fn Example.piece(self) -> Piece {
  match self {
    :eye_to_eye => eye_to_eye()
    :crossing => crossing()
    :jacques => jacques()
    :rain => rain()
    :arm_in_arm => arm_in_arm()
    :blank => blank()
  }
}

// From the mark, each walk runs across the slant for a while, so the twins share a whole phrase.
fn eye_to_eye() -> Piece {
  compose("3.567.65 4.565.3. 3.567.87 6.5678.9 *a.a98.76 7.6543..", :pentatonic, 116, [
    voice(:ada, :music_box, :high, [
      (720, 90), (0, 0), (40, 520), (290, 730), (510, 490), (700, 900),
    ]),
    voice(:bob, :marimba, :middle, [
      (380, 880), (940, 1000), (980, 620), (480, 520), (740, 270), (280, 60),
    ]),
    voice(:eve, :harp, :low, [
      (230, 230), (520, 560), (660, 980), (20, 950), (330, 690), (30, 560),
    ]),
    voice(:otto, :flute, :middle, [
      (760, 620), (330, 400), (280, 60), (720, 300), (950, 50), (900, 400),
    ]),
  ])
}

fn crossing() -> Piece {
  compose("35724613 57a86457 35786897 *a.7.a875 86475364 2410123.", :minor, 132, [
    voice(:ada, :marimba, :high, [(760, 980), (20, 240)]),
    voice(:bob, :harp, :low, [(240, 20), (980, 760)]),
  ])
}

fn jacques() -> Piece {
  compose("3.4.5.3. 3.4.5.3. 5.6.7... 78765.3. 78765.3. 3.0.*3...", :major, 126, [
    voice(:ada, :flute, :high, [(60, 120), (60, 600), (200, 800)]),
    voice(:bob, :reed, :low, [(900, 700), (950, 350), (800, 200)]),
    voice(:eve, :harp, :middle, [
      (500, 900), (850, 700), (600, 100), (200, 250), (380, 620), (500, 500),
    ]),
  ])
}

fn rain() -> Piece {
  compose("8..76.5. 6..43... 5.67.9.. *8...6.7. 5.4.3...", :hirajoshi, 92, [
    voice(:ada, :music_box, :high, [(60, 60), (420, 40), (380, 340), (60, 300)]),
    voice(:bob, :harp, :low, [(900, 820), (560, 900), (560, 560), (900, 600)]),
    voice(:eve, :music_box, :middle, [(60, 420), (380, 520), (300, 950), (40, 860)]),
    voice(:otto, :marimba, :middle, [(960, 480), (980, 60), (700, 40), (520, 140)]),
    voice(:pip, :harp, :middle, [(200, 180), (700, 160), (820, 480), (480, 760)]),
    voice(:viv, :flute, :middle, [(520, 960), (120, 760), (180, 440), (620, 380)]),
  ])
}

// One dashes, one trudges, one spirals and one stands still, so only the passage unites them.
fn arm_in_arm() -> Piece {
  var piece = compose("3.5.7.53 4.6.8.79 *a.9a8.7. 8.786.5. 6.8.6.45 4.653...", :major, 120, [
    voice(:ada, :music_box, :high, [(20, 220), (120, 20), (780, 20), (460, 140), (20, 40)]),
    voice(:bob, :reed, :low, [(980, 760), (820, 900), (420, 860), (600, 1000), (960, 960)]),
    Twin { name: :eve, walk: Route.spiral.walk(:eve), instrument: :harp },
    voice(:otto, :flute, :middle, [(60, 760)]),
  ])

  piece.passage = Passage { length: 16, tempo: 90, ease: 3 }
  piece
}

fn blank() -> Piece {
  compose("........ *8.......", :pentatonic, 110, [
    Twin { name: :ada, walk: Route.speed_up.walk(:ada), instrument: :music_box },
    Twin { name: :bob, walk: Route.stand_still.walk(:bob) },
  ])
}

fn voice(name: Name, instrument: Instrument, register: Register, route: [(Int, Int)]) -> Twin {
  Twin { name, instrument, register, walk: guided_by(route) }
}

fn compose(notation: Str, scale: Scale, pace: Pace, twins: List<Twin>) -> Piece {
  tune = melody.parse(notation) else panic("an example's melody is mistyped")
  Piece.from_parts(tune, scale, pace, twins) else panic("an example's twins are mistyped")
}
