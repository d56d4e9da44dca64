import json
import test_tabs { BrowserTab, css, open_tab }
import ../formats/link
import ../helpers {
  FakeSpeaker, Reel, Tape, entrances, listen, open_example, open_on_phone, open_piece, open_trio,
  pitches, point_at_cell, saved_piece,
}
import ../rules/examples { Example }
import ../rules/fixtures { swung, trio }
import ../rules/melody { Degree }
import ../rules/piece { Piece }
import ../sound/speaker { Speaker }

with test_tabs, Tape = Reel {}, Speaker = FakeSpeaker {}

const untouched = "1: C4, 2: D4, 4: E4, 5: G4, 7: A4"

fn notes(tab: BrowserTab) -> Text { tab.texts(css(".note")).join(", ") }

fn drag(tab: BrowserTab, cells: [(Int, Int)], step_count: Int = 8) {
  for i, (step, degree) in cells {
    point_at_cell(tab, step, degree, step_count)
    if i == 0 { tab.pointer_down() }
  }

  tab.pointer_up()
}

test "a click writes a note under the pointer and sounds it, and another erases it" {
  tab = open_trio()
  drag(tab, [(3, 10)])
  listen(100ms)
  expect notes(tab) == "1: C4, 2: D4, 3: C5, 4: E4, 5: G4, 7: A4" and pitches(:ada) == [84]
  (grid, note) = (tab.bounding_box(css("#grid")), tab.bounding_boxes(css(".note"))[2])
  expect note.x.is_near(grid.x + grid.width / 4.0, 2.0)
    and note.y.is_near(grid.y + grid.height / 12.0, 2.0)
  drag(tab, [(3, 10)])
  expect notes(tab) == untouched
}

test "a sweep writes a run of notes, and the marked note can be moved but not erased" {
  tab = open_trio()
  drag(tab, [(1, 3), (4, 9)])
  drag(tab, [(5, 7), (5, 0)])
  drag(tab, [(5, 0)])
  expect notes(tab) == "1: C4, 2: E4, 3: G4, 4: B4, 5: G3, 7: A4"
  expect tab.has_text(css(".toast"), "The twins meet on that note.")
}

test "moving the star moves the entrances" {
  tab = open_trio()
  expect tab.is_checked("Meet on note 4")
  tab.click("Meet on note 2")
  expect entrances(tab) == ["0.53 s", "0.38 s", "0.00 s"]
  expect tab.texts(css(".note.marked")) == ["2: D4"]
  expect tab.attribute(css(".member.twin-bob polygon"), "transform")
    == "translate(28.6 18) scale(0.6)"
}

test "the keys write, erase and mark" {
  tab = open_trio()
  for key in ["left", "delete", "right", "up", "right", "down", "down", "enter"] {
    tab.press_in(css("#grid"), key)
  }

  expect notes(tab) == "2: E4, 3: D4, 4: E4, 5: G4, 7: A4"
  expect tab.is_checked("Meet on note 2") and tab.is_visible("Step 3: D4")
}

test "writing on step 34 leaves step 2 a rest" {
  tab = open_tab("/")
  drag(tab, [(34, 3)], step_count: 48)
  written = tab.texts(css(".note"))
  expect written.size == 35 and written.has("34: C4") and written[..2] == ["1: C4", "3: E4"]
}

// Eye to eye was saved with these steps, and no other change.
fn expect_steps(tab: BrowserTab, steps: [Degree?]) {
  (was, saved) = (Example.eye_to_eye.piece(), saved_piece(tab))
  expect saved.melody.steps == steps and saved.melody.mark == was.melody.mark
  expect (saved.scale, saved.pace, saved.twins) == (was.scale, was.pace, was.twins)
}

// Eye to eye has no notes in the bottom row.
test "in each bar, a sweep or a click changes only the steps that it touches" {
  set_time_limit(120s)
  tab = open_tab("/")
  var steps = Example.eye_to_eye.piece().melody.steps
  for first in [0, 9, 18, 27, 36, 45] {
    drag(tab, [(first + 1, 0), (first + 3, 0)], step_count: 48)
    for step in first..first + 3 { steps[step] = 0 }
    expect_steps(tab, steps)
    drag(tab, [(first + 2, 0)], step_count: 48)
    steps[first + 1] = none
    expect_steps(tab, steps)
  }
}

test "on every step, a key changes that step alone" {
  set_time_limit(120s)
  tab = open_tab("/")
  tune = Example.eye_to_eye.piece().melody
  var steps = copy tune.steps
  key = each("up", "down", "delete")
  for step in 0..steps.size {
    tab.press_in(css("#grid"), key)
    edited = saved_piece(tab).melody.steps[step]
    expect (edited is none) == (key == "delete" and step != tune.mark)
    steps[step] = edited
    expect_steps(tab, steps)
    tab.press("right")
  }
}

test "an arrow key in the middle of a click doesn't turn it on another note" {
  tab = open_trio()
  point_at_cell(tab, 2, 4, 8)
  tab.pointer_down()
  tab.press("left")
  tab.pointer_up()
  expect notes(tab) == untouched
}

test "whatever key comes in the middle of a sweep, the steps that it didn't touch stay" {
  set_time_limit(120s)
  tab = open_trio()
  for key in ["left", "right", "up", "down", "delete", "backspace", "enter"] {
    point_at_cell(tab, 4, 0, 8)
    tab.pointer_down()
    for _ in 0..3 { tab.press(key) }
    point_at_cell(tab, 4, 1, 8)
    tab.pointer_up()
    expect tab.texts(css(".note")).filter(note => not note.starts_with("4:"))
      == ["1: C4", "2: D4", "5: G4", "7: A4"]
  }
}

test "removing a bar from Crossing leaves the bar after the star's" {
  tab = open_tab("/")
  open_example(tab, "Crossing")
  tab.click("Remove a bar")
  left = tab.texts(css(".note"))
  expect tab.is_visible("5 bars") and left.size == 38 and left.last() == "40: D4"
}

test "at every length, the buttons take off or put on just the last bar" {
  tab = open_piece(starred_at(0))
  steps = starred_at(0).melody.steps
  for bars in reverse 1..6 {
    tab.click("Remove a bar")
    expect saved_piece(tab).melody.steps == steps[..8 * bars]
  }

  for bars in 1..6 {
    tab.click("Add a bar")
    expect saved_piece(tab).melody.steps == steps[..8] + List<Degree?>.filled(8 * bars, none)
  }
}

test "the grid follows a new bar, a new scale and Clear" {
  tab = open_trio()
  expect tab.is_disabled("Remove a bar")
  tab.click("Add a bar")
  for _ in 0..20 { tab.press_in(css("#grid"), "right") }
  tab.press("up")
  expect tab.is_visible("2 bars") and notes(tab) == "{untouched}, 16: A4"
  tab.click("Remove a bar")
  tab.type("Scale", "Minor")
  expect notes(tab) == "1: C4, 2: D4, 4: E♭4, 5: G4, 7: A♭4" and tab.is_visible("Step 8: rest")
  expect tab.texts(css(".pitches span")).join(" ") == "D5 C5 B♭4 A♭4 G4 F4 E♭4 D4 C4 B♭3 A♭3 G3"
  tab.click("Clear")
  expect notes(tab) == "5: G4" and tab.is_disabled("Clear")
}

test "each twin's ring is on the note that it's playing" {
  tab = open_trio()
  expect tab.count(css(".place")) == 0
  for _ in 0..8 { tab.press_in(css("#tangle"), "right") }

  // Two seconds in, Ada hasn't entered, Bob is holding the second note and Eve is on the third.
  expect tab.bounding_boxes(css(".place")) == tab.bounding_boxes(css(".note"))[1..3]
  expect tab.bounding_box(css(".place.twin-eve")) == tab.bounding_boxes(css(".note"))[2]
}

// Eve's second step begins at 0.625 s, and its note at 0.9375.
test "a ring stays on its note until a swung one is heard, and the columns stay even" {
  tab = open_piece(swung(trio(), 50))
  (grid, written) = (tab.bounding_box(css("#grid")), tab.bounding_boxes(css(".note")))
  expect (written[1].x - written[0].x).is_near(grid.width / 8.0, 0.1)
  for _ in 0..3 { tab.press_in(css("#tangle"), "right") }
  expect tab.bounding_boxes(css(".place")) == [written[0]]
  tab.press_in(css("#tangle"), "right")
  expect tab.bounding_boxes(css(".place")) == [written[1]]
}

fn expect_in_sight(tab: BrowserTab, selector: Str) {
  (box, window) = (tab.bounding_box(css(selector)), tab.bounding_box(css(".scroller")))
  expect window.x - 1.0 <= box.x and box.x + box.width <= window.x + window.width + 1.0
}

// Six bars don't fit in a window of this width.
fn open_long_melody() -> BrowserTab {
  tab = open_tab("/")
  tab.resize(1000, 900)
  tab.focus(css("#grid"))
  tab
}

test "the keys can be followed to the end of a long melody" {
  tab = open_long_melody()
  for _ in 0..47 { tab.press("right") }
  expect_in_sight(tab, ".cursor")
}

test "whichever key is pressed, its step is brought into sight" {
  tab = open_long_melody()
  for key in ["left", "right", "up", "down", "delete", "backspace", "enter"] {
    tab.scroll_by(css(".scroller"), 500.0, 0.0)
    tab.press(key)
    expect_in_sight(tab, ".cursor")
  }
}

// The melody is below the first screen, so showing it would move the page.
fn expect_star_in_sight(tab: BrowserTab) {
  expect_in_sight(tab, ".stars :checked")
  expect_in_sight(tab, ".note.marked")
  expect tab.bounding_box(css(".page")).y == 0.0
}

// With a touch screen, the steps are wider.
test "on a phone, Eye to eye opens with its star in sight" {
  tab = open_on_phone(390, height: 700, has_touch_screen: each(false, true))
  expect_star_in_sight(tab)
  open_example(tab, "Empty room")
  tab.press_in(css("#grid"), "up")
  tab.scroll_by(css(".roll"), 0.0, -2000.0)
  open_example(tab, "Eye to eye")
  tab.click("Replace")
  expect tab.is_checked("Meet on note 24")
  expect_star_in_sight(tab)
}

fn starred_at(step: Int) -> Piece {
  var piece = Example.eye_to_eye.piece()
  piece.melody.write(step, 5)
  piece.melody.move_mark(step)
  piece
}

// After a crash, the latest save comes back a moment after the page has loaded.
type Arrival = saved | recovered | linked_at_load | linked_later

test "however a piece arrives, and wherever its star is, the star is in sight" {
  set_time_limit(120s)
  arrival = Arrival.all[each(0..Arrival.all.size)]
  tab = open_on_phone(390, height: 700)
  for step in [47, 0, 20] {
    piece = starred_at(step)
    tab.store(:unsent, "piece", if arrival == :saved { json.encode(piece) } else { none })
    tab.visit(if arrival == :linked_at_load { "/?{step}#{link.encode(piece)}" } else { "/?{step}" })
    if arrival == :recovered { tab.store(:unsent, "piece", json.encode(piece)) }
    if arrival == :linked_later { tab.visit("/?{step}#{link.encode(piece)}") }
    expect tab.texts(css(".note.marked")) == ["{step + 1}: E4"]
    expect_star_in_sight(tab)
  }
}

test "an edit leaves the grid where it's been scrolled to, but opening the piece again doesn't" {
  tab = open_long_melody()
  tab.scroll_by(css(".scroller"), -1000.0, 0.0)
  scrolled_to = tab.bounding_box(css("#grid")).x
  for label in ["Meet on note 20", "Sway", "Undo", "Undo"] {
    tab.click(label)
    expect tab.bounding_box(css("#grid")).x == scrolled_to
  }

  tab.resize(390, 700)
  open_example(tab, "Eye to eye")
  expect_star_in_sight(tab)
}

test "the passage's steps are shaded, as far as the melody goes" {
  set_time_limit(120s)
  tab = open_trio()
  expect tab.count(css("#grid .together")) == 0
  for (length, steps_shaded) in [("1", 1.0), ("3", 3.0), ("48", 4.0)] {
    tab.type("Length", length)
    (grid, shade) = (tab.bounding_box(css("#grid")), tab.bounding_box(css("#grid .together")))
    step_width = grid.width / 8.0
    expect (shade.x - grid.x - 4.0 * step_width).abs() < 1.0
    expect (shade.width - steps_shaded * step_width).abs() < 1.0 and shade.height == grid.height
  }
}
