// The controls for the swing and the pace.
import test_tabs { BrowserTab, css, open_blank_tab, open_tab }
import ../helpers {
  FakeSpeaker, Reel, Tape, entrances, heard_from, listen, meeting, open_on_phone, open_piece,
  open_trio, pitches, saved_piece, tempos,
}
import ../rules/examples { Example }
import ../rules/fixtures { crossing, link_before_swing, swung, trio }
import ../rules/twin { Name }
import ../sound/speaker { Speaker }

with test_tabs, Tape = Reel {}, Speaker = FakeSpeaker {}

fn shown_swing(tab: BrowserTab) -> Text { tab.texts(css(".swing output")).join(" ") }

// When a twin's notes were heard, counted from its note at index `first`.
fn milliseconds(name: Name, first: Int) -> List<Int> {
  heard = heard_from(name)[first..]
  heard.map(it => (it.time - heard[0].time) / 1000)
}

fn expect_both_to_play(tab: BrowserTab, times: List<Int>) {
  so_far = heard_from(:ada).size
  tab.click("Play")
  listen(6s)
  expect milliseconds(:ada, so_far) == times
  expect heard_from(:bob).map(it => it.time) == heard_from(:ada).map(it => it.time)
  expect tempos(tab) == ["120 bpm", "120 bpm"]
}

test "the off-beats are heard late, and one Undo gives back the last swing" {
  set_time_limit(120s)
  var piece = Example.blank.piece()
  for step in [0, 1, 2, 3, 15] { piece.melody.write(step, 5) }
  tab = open_piece(piece)
  tab.click("Repeat")
  tab.click("Stand still")
  tab.type("Pace", "120")
  expect shown_swing(tab) == "0%"
  tab.type("Swing", "50")
  expect_both_to_play(tab, [0, 375, 500, 875, 2000, 3875])
  tab.type("Swing", "20")
  expect_both_to_play(tab, [0, 300, 500, 800, 2000, 3800])
  tab.click("Undo")
  expect shown_swing(tab) == "50%"
  expect_both_to_play(tab, [0, 375, 500, 875, 2000, 3875])
}

// Each twin's tempo curve and its walk, as they're drawn.
fn curves_and_walks(tab: BrowserTab) -> List<Text> {
  [".member.twin-ada", ".member.twin-bob", ".trail.twin-ada", ".trail.twin-bob"].map(target => {
    tab.attribute(css("{target} polyline"), "points") else panic("it isn't drawn")
  })
}

test "swing changes no walk, no tempo curve and no tempo that's shown" {
  tab = open_piece(Example.crossing.piece())
  before = curves_and_walks(tab)
  tab.type("Swing", "50")
  expect saved_piece(tab) == swung(Example.crossing.piece(), 50)
  expect tempos(tab) == ["69–251 bpm", "69–251 bpm"] and curves_and_walks(tab) == before
  expect entrances(tab) + meeting(tab) == ["0.00 s", "3.65 s", "7.66 s"]
}

test "a reload or a link gives the same swing, passage and times" {
  tab = open_piece(crossing(8, 50, 3))
  tab.type("Swing", "50")
  threads = tab.attribute(css(".thread.twin-ada polyline"), "points")
  tab.click("Share")
  tab.click("Copy a link")
  friend = open_tab("/#{tab.copied()?.cut('#').1 else ""}", browser: "friend")
  tab.reload()
  for other in [tab, friend] {
    expect shown_swing(other) == "50%" and saved_piece(other) == swung(crossing(8, 50, 3), 50)
    expect other.attribute(css(".thread.twin-ada polyline"), "points") == threads
  }
}

test "a new swing begins the pass again" {
  set_time_limit(120s)
  tab = open_piece(Example.crossing.piece())
  tab.click("Play")
  listen(2s)
  opening = pitches(:ada)
  tab.type("Swing", "33")
  listen(1200ms)
  expect pitches(:ada) == opening + opening[..3]
  expect milliseconds(:ada, opening.size).map(time => (time + 5) / 10) == [0, 57, 85]
}

test "a new swing begins the pass again even if there's no note on an off-beat" {
  var piece = trio()
  for step in [1, 3] { piece.melody.erase(step) }
  tab = open_piece(piece)
  tab.click("Play")
  listen(1s)
  tab.click("More swing")
  listen(1s)
  expect pitches(:eve) == [48, 48]
}

test "an old link opens with no swing, even in place of a piece that has some" {
  tab = open_piece(swung(trio(), 33))
  tab.visit("/#{link_before_swing}")
  tab.click("Replace")
  expect shown_swing(tab) == "0%"
  expect ["Length", "Tempo", "Ease"].map(label => tab.value(label)) == ["16", "90", "3"]
  expect tab.texts(css("#parting")) == ["They stay together until 11.53 s."]
}

test "the buttons and the arrow keys move the swing by one, and stop at its ends" {
  tab = open_trio()
  expect tab.is_disabled("Less swing")
  tab.click("More swing")
  tab.press_in("Swing", "right")
  expect shown_swing(tab) == "2%" and saved_piece(tab) == swung(trio(), 2)
  tab.click("Less swing")
  expect saved_piece(tab) == swung(trio(), 1)
  tab.type("Swing", "50")
  tab.press_in("Swing", "right")
  expect shown_swing(tab) == "50%" and tab.is_disabled("More swing")
}

test "a whole drag of the swing, by mouse or by finger, is one step of Undo" {
  set_time_limit(120s)
  tab = open_trio()
  by_finger = each(false, true)
  box = tab.bounding_box("Swing")
  for i, across in [0.2, 0.5, 0.7, 0.99] {
    (x, y) = (box.width * across, box.height / 2.0)
    if by_finger {
      if i == 0 { tab.finger_down("Swing", x, y) } else { tab.finger_move("Swing", x, y) }
    } else {
      tab.point_at("Swing", x, y)
      if i == 0 { tab.pointer_down() }
    }
  }

  expect shown_swing(tab) == "50%" and saved_piece(tab) == trio()
  if by_finger { tab.finger_up() } else { tab.pointer_up() }
  expect saved_piece(tab) == swung(trio(), 50)
  tab.click("Undo")
  expect shown_swing(tab) == "0%" and saved_piece(tab) == trio() and tab.is_disabled("Undo")
}

test "the swing is beside the pace, and six twins and the longest figures fit 1280 by 800" {
  set_time_limit(120s)
  var piece = swung(crossing(48, 250, 8), 50)
  piece.pace = each(50, 180)
  piece.melody.move_mark(45)
  tab = open_piece(piece)
  tab.resize(1280, 800)
  for _ in 0..4 { tab.click("Add a twin") }
  expect tab.bounding_box("Swing").y.is_near(tab.bounding_box("Pace").y, 2.0)
  expect tab.bounding_box(css(".page")).height <= 800.0
  expect not tab.overflows_horizontally(css("html"))
}

fn pace_and_meeting(tab: BrowserTab) -> List<Text> { tab.texts(css(".pace output")) + meeting(tab) }

test "the pace shows as it's dragged but is set as it's let go, and a drag or a key is one Undo" {
  set_time_limit(120s)
  tab = open_tab("/")
  expect tab.count(css(".pace button")) == 0
  box = tab.bounding_box("Pace")
  tab.point_at("Pace", box.width / 2.0, box.height / 2.0)
  tab.pointer_down()
  tab.point_at("Pace", box.width + 20.0, box.height / 2.0)
  expect pace_and_meeting(tab) == ["180 bpm", "13.24 s"] and tab.is_disabled("Undo")
  tab.pointer_up()
  expect pace_and_meeting(tab) == ["180 bpm", "8.53 s"]
  tab.press("left")
  expect pace_and_meeting(tab) == ["179 bpm", "8.58 s"]
  tab.click("Undo")
  expect pace_and_meeting(tab) == ["180 bpm", "8.53 s"]
  tab.click("Undo")
  expect pace_and_meeting(tab) == ["116 bpm", "13.24 s"] and tab.is_disabled("Undo")
}

test "on a phone, the pace's slider fills its row" {
  set_time_limit(120s)
  tab = open_on_phone(390)
  (row, figure) = (tab.bounding_box(css(".pace")), tab.bounding_box(css(".pace output")))
  expect (figure.x + figure.width).is_near(row.x + row.width, 1.0)
}

test "on a phone, taps set the swing exactly, and its slider stays put" {
  set_time_limit(120s)
  tab = open_blank_tab()
  tab.add_touch_screen()
  tab.resize(390, 800)
  tab.visit("/")
  tab.type("Swing", "9")
  before = tab.bounding_box("Swing")
  for _ in 0..2 { tab.tap("More swing") }
  after = tab.bounding_box("Swing")
  expect shown_swing(tab) == "11%" and (after.x, after.width) == (before.x, before.width)
  expect not tab.overflows_horizontally(css("html"))
}
