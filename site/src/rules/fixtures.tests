// Pieces for the other tests to share.
import ./examples { Example }
import ./melody { Degree }
import ./passage { Ease, Length, Passage, Tempo }
import ./piece { Piece }
import ./room { Pace, Spot }
import ./routes { Route }
import ./swing { Swing }
import ./twin { Name, Twin }
import ./walk { Walk }

pub fn standing_at(x: room.Coordinate, y: room.Coordinate) -> Walk { Walk.along([Spot { x, y }]) }

// The twins stand still, so that every time can be worked out by hand. The notes are C D E G A.
//
//          a step takes   enters at   notes at                       leaves at
//     Ada  0.1            2.1         2.1  2.2    2.4    2.5  2.7    2.9
//     Bob  0.25           1.5         1.5  1.75   2.25   2.5  3      3.5
//     Eve  0.625          0           0    0.625  1.875  2.5  3.75   5
pub fn trio() -> Piece {
  tune = melody.parse("34.5*7.8.") else panic("that's a melody")
  twins: List<Twin> = [
    Twin { name: :ada, walk: standing_at(0, 0), instrument: :music_box, register: :high },
    Twin { name: :bob, walk: standing_at(500, 500) },
    Twin { name: :eve, walk: standing_at(1000, 1000), instrument: :harp, register: :low },
  ]
  Piece.from_parts(tune, :major, 120, twins) else panic("that's a piece")
}

// "Crossing" has a pace of 132, and its star is on the 25th of 48 steps.
pub fn crossing(length: Length, tempo: Tempo, ease: Ease) -> Piece {
  var piece = Example.crossing.piece()
  piece.passage = Passage { length, tempo, ease }
  piece
}

pub fn swung(take piece: Piece, swing: Swing) -> Piece {
  piece.swing = swing
  piece
}

// The three voices are in three octaves, and have notes 25 to 30 together from 7.94 s, at 66 bpm.
pub fn crossing_with_eve() -> Piece {
  var piece = crossing(8, 50, 3)
  piece.add_twin(Route.slow_down.walk(:eve))
  piece
}

pub data Scribble { first: Spot, rest: List<Spot> }

pub fn Scribble.walk(self) -> Walk { Walk.along([@first] + @rest) }

// Plain values that a test can generate, all of which make a piece.
pub data Sketch {
  notes: List<Degree?>,
  mark: u8,
  pace: Pace,
  scribbles: List<Scribble>,
  passage: Passage,
  swing: Swing,
}

pub fn Sketch.piece(self) -> Piece {
  var piece = trio()
  piece.pace = @pace
  piece.passage = @passage
  piece.swing = @swing
  for step, note in @notes[..min(@notes.size, melody.most_steps)] {
    if step == piece.melody.steps.size { piece.melody.add_bar() }
    if note is some(degree) { piece.melody.write(step, degree) } else { piece.melody.erase(step) }
  }

  piece.melody.move_mark(Int(@mark) % piece.melody.steps.size)
  for i, scribble in @scribbles[..min(@scribbles.size, Name.all.size)] {
    if i < piece.twins.size {
      piece.redraw(i, scribble.walk())
    } else {
      piece.add_twin(scribble.walk())
    }
  }

  piece
}

// The page wrote this link to "Arm in arm" when it had passages, but no swing.
pub const link_before_swing = """
  AAIAAQB4ABAAMAAEAAMA_wAFAP8ABwD_AAUAAwAEAP8ABgD_AAgA_wAHAAkACgD_AAkACgAIAP8ABwD_AAgA_wAHAAgA
  BgD_AAUA_wAGAP8ACAD_AAYA_wAEAAUABAD_AAYABQADAP8A_wD_AAAAAQACABQA3AAhAMIALgCnADwAjQBJAHIAXABb
  AHQASgCPAD0AqgAzAMcAKwDkACQBAQAgAR8AHAE8ABkBWgAXAXgAFQGVABUBswAUAdEAFAHuABQCDAAUAioAFgJHABgC
  ZQAaAoIAHwKeACkCkgA_AncATAJbAFYCPwBeAiIAZQIFAGoB5wBuAcoAcAGsAHEBjgBwAXEAbgFTAGwBNgBnARgAYwD7
  AFwA3gBWAMEAUAClAEkAiABCAGsAPABOADUAMQAvABQAKAABAAQAAAPUAvgDxAMGA7MDFQOjAyMDkgMxA4EDQANwA00D
  XANXA0gDYAM0A2cDHgNsAwkDbwLzA3IC3QN0AscDdQKxA3QCmwNzAoUDcgJvA3ACWQNuAkMDbQIuA2wCGANsAgIDbQHt
  A3IB4gODAe4DlQH_A6MCEgOvAiUDugI5A8ICTgPKAmMDzwJ4A9MCjgPWAqQD1wK6A9kC0APYAuYD1wL8A9UDEgPTAycD
  0QM9A84DUwPMA2kDygN_A8cDlAPFA6oDwgPAA8AAAgACAAEC-ANIAr4DSAKDA0gCSQNIAg4DSAHUA0gBmQNGAWADPAEp
  AykA-AMJANAC3gC2AqoApwJxAKACNwChAf0ApwHDALYBigDQAVYA9wErASgBCwFfAPkBmQDxAdQA8QIOAPYCRgEEAnsB
  HgKlAUYCwgF5As4BsgLPAewCyAImArYCXQKTAowCYgKrAioCugHwArwBtQK1AX4CowFSAn4BOgJJATYCDwFAAdUBXwGk
  AZIBigHMAYcCBQGTAiUBwAIYAfgCCAIwAAMAAwABADwC-AA8AvgAPAL4ADwC-AA8AvgAPAL4ADwC-AA8AvgAPAL4ADwC
  -AA8AvgAPAL4ADwC-AA8AvgAPAL4ADwC-AA8AvgAPAL4ADwC-AA8AvgAPAL4ADwC-AA8AvgAPAL4ADwC-AA8AvgAPAL4
  ADwC-AA8AvgAPAL4ADwC-AA8AvgAPAL4ADwC-AA8AvgAPAL4ADwC-AA8AvgAPAL4ADwC-AA8AvgAPAL4ADwC-AA8AvgA
  PAL4ADwC-AA8AvgAPAL4ADwC-AAQAFoAAw
  """.replace("\n", "")
