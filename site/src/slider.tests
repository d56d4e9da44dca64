// What the passage's sliders and the swing's have in common.
import test_tabs { BrowserTab, css }
import ./helpers {
  FakeSpeaker, Reel, Tape, figures, open_on_phone, open_piece, readings, saved_piece,
}
import ./rules/fixtures { crossing, swung }
import ./rules/piece { Piece }
import ./sound/speaker { Speaker }

with test_tabs, Tape = Reel {}, Speaker = FakeSpeaker {}

// The star is on an off-beat, so that the swing changes the figures too.
fn piece_with(length: Int = 8, tempo: Int = 50, ease: Int = 3, swing: Int = 0) -> Piece {
  var piece = swung(crossing(length, tempo, ease), swing)
  piece.melody.move_mark(29)
  piece
}

fn drag_to_end_and_hold(tab: BrowserTab, label: Str, by_finger: Bool) {
  box = tab.bounding_box(label)
  for i, across in [0.2, 0.5, 0.7, 0.99] {
    (x, y) = (box.width * across, box.height / 2.0)
    if by_finger {
      if i == 0 { tab.finger_down(label, x, y) } else { tab.finger_move(label, x, y) }
    } else {
      tab.point_at(label, x, y)
      if i == 0 { tab.pointer_down() }
    }
  }
}

test "a whole drag of a slider, by mouse or by finger, is one step of Undo" {
  set_time_limit(120s)
  (label, index, reading, dragged) = each(
    ("Length", 0, "48 eighths", piece_with(length: 48)),
    ("Tempo", 1, "250%, 330 bpm", piece_with(tempo: 250)),
    ("Ease", 2, "8 eighths", piece_with(ease: 8)),
    ("Swing", 3, "50%", piece_with(swing: 50)),
  )
  by_finger = each(false, true)
  tab = open_piece(piece_with())
  before = figures(tab)
  drag_to_end_and_hold(tab, label, by_finger)
  held = readings(tab)
  expect held[index] == reading and figures(tab) == before and saved_piece(tab) == piece_with()
  if by_finger { tab.finger_up() } else { tab.pointer_up() }
  expect readings(tab) == held and figures(tab) != before and saved_piece(tab) == dragged
  tab.click("Undo")
  expect readings(tab) == ["8 eighths", "50%, 66 bpm", "3 eighths", "0%", "132 bpm"]
  expect figures(tab) == before and saved_piece(tab) == piece_with() and tab.is_disabled("Undo")
}

test "on a phone, taps set each slider exactly, and it stays put as its reading changes" {
  set_time_limit(120s)
  tab = open_on_phone(390)
  tab.type("Swing", "9")
  for (slider, button) in [
    ("Length", "Longer passage"), ("Tempo", "Slower passage"), ("Ease", "More ease"),
    ("Swing", "More swing"),
  ] {
    before = tab.bounding_box(slider)
    for _ in 0..2 { tab.tap(button) }
    after = tab.bounding_box(slider)
    expect (after.x, after.width) == (before.x, before.width)
  }

  expect readings(tab) == ["2 eighths", "98%, 114 bpm", "2 eighths", "11%", "116 bpm"]
  expect not tab.overflows_horizontally(css("html"))
}
