import test_tabs { css, open_tab }
import ./helpers { entrances, open_example, open_on_phone, open_piece, point_at_cell, tempos }
import ./rules/fixtures { crossing, swung }

with test_tabs

test "the page opens on four twins, each with a walk and a star" {
  tab = open_tab("/")
  expect tab.count(css(".walker")) == 4
  expect tab.count(css(".trail .star")) == 4
}

test "the README's first piece comes out as it says" {
  set_time_limit(120s)
  tab = open_tab("/")
  open_example(tab, "Empty room")
  for (step, degree) in [(1, 3), (3, 4), (5, 5), (7, 6)] {
    point_at_cell(tab, step, degree, 16)
    tab.pointer_down()
    tab.pointer_up()
  }

  expect tab.texts(css(".note")) == ["1: C4", "3: D4", "5: E4", "7: G4", "9: C5"]
  expect entrances(tab) == ["0.00 s", "0.68 s"]
  expect tab.texts(css("#meeting")) == ["They meet on note 5 at 2.86 s."]
  tab.click(css(".member.twin-bob"))
  tab.click("Slow down")
  expect tempos(tab) == ["67–180 bpm", "67–180 bpm"] and entrances(tab) == ["0.00 s", "1.16 s"]
  expect tab.texts(css("#meeting")) == ["They meet on note 5 at 2.86 s."]
}

test "six twins and the longest figures fit 1280 by 800, with the swing beside the pace" {
  set_time_limit(120s)
  (length, pace, mark, swing) =
    each((0, 132, 24, 0), (48, 132, 24, 0), (48, 50, 45, 50), (48, 180, 45, 50))
  var piece = swung(crossing(length, 250, 8), swing)
  piece.pace = pace
  piece.melody.move_mark(mark)
  tab = open_piece(piece)
  tab.resize(1280, 800)
  for _ in 0..4 { tab.click("Add a twin") }
  expect tab.bounding_box("Swing").y.is_near(tab.bounding_box("Pace").y, 2.0)
  expect tab.bounding_box(css(".page")).height <= 800.0
  expect not tab.overflows_horizontally(css("html"))
}

test "the page fits a phone, and a tap writes a note" {
  tab = open_on_phone(360, height: 1800)
  expect not tab.overflows_horizontally(css("html"))
  tab.scroll_by(css(".scroller"), -1000.0, 0.0)
  tab.finger_down(css("#grid"), 5.0, 5.0)
  tab.finger_up()
  expect tab.texts(css(".note"))[0] == "1: G5"

  // A swipe scrolls the melody, and leaves it as it was.
  notes = tab.texts(css(".note"))
  tab.finger_down(css("#grid"), 250.0, 5.0)
  tab.finger_move(css("#grid"), 50.0, 5.0)
  tab.finger_up()
  expect tab.texts(css(".note")) == notes
}

test "clicking about at random, with the real speaker, never panics" {
  set_time_limit(120s)
  open_tab("/").run_random_steps(40)
}
