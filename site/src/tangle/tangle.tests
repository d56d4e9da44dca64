import test_tabs { BrowserTab, css }
import ../helpers {
  FakeSpeaker, Reel, Tape, entrances, listen, open_piece, open_trio, pitches, playhead, tempos,
}
import ../rules/fixtures { swung, trio }
import ../sound/speaker { Speaker }

with test_tabs, Tape = Reel {}, Speaker = FakeSpeaker {}

// The pass takes 5 seconds, so a second is 110 wide, and the meeting is at 40 + 275. The average
// entrance is at 1.2 seconds, which puts Eve 1.2 ahead, Bob 0.3 behind and Ada 0.9 behind.
test "the threads cross at the star, and the lanes run from entrance to exit" {
  tab = open_trio()
  expect tab.texts(css("#meeting")) == ["They meet on note 4 at 2.50 s."]
  expect tab.attribute(css(".knot"), "transform") == "translate(315 86.5) scale(0.9)"
  expect tab.attribute(css(".time", text: "3 s"), "x") == "370"
  (name, first, last, lane) = each(
    ("ada", "271,143.9 ", " 359,29.1", "M271 178.5H359"),
    ("bob", "205,105.6 ", " 425,67.4", "M205 189.5H425"),
    ("eve", "40,10 ", " 590,163", "M40 200.5H590"),
  )
  points = tab.attribute(css(".thread.twin-{name} polyline"), "points") else ""
  expect points.starts_with(first) and points.contains(" 315,86.5 ") and points.ends_with(last)
  expect tab.attribute(css(".twin-{name} .lane"), "d") == lane
  expect tab.count(css(".twin-{name} .beat")) == 5
}

test "dragging the playhead moves the room, silently, until it's let go" {
  tab = open_trio()
  tab.point_at(css("#tangle"), 150.0, 50.0)
  tab.pointer_down()
  expect playhead(tab) == 1.0
  tab.point_at(css("#tangle"), 322.0, 50.0)
  tab.pointer_up()
  tab.point_at(css("#tangle"), 500.0, 50.0)
  listen(200ms)
  expect playhead(tab) == 2.6 and Tape.heard().is_empty()
  expect tab.count(css(".played")) == 12 and tab.count(css(".spotlight")) == 3
}

test "a finger that comes down on a thread drags the playhead too" {
  tab = open_trio()
  for i, x in [260.0, 300.0, 340.0, 480.0] {
    if i == 0 {
      tab.finger_down(css("#tangle"), x, 200.5)
    } else {
      tab.finger_move(css("#tangle"), x, 200.5)
    }
  }

  tab.finger_up()
  expect playhead(tab) == 4.0
}

test "the arrow keys move the playhead, and Play at the end starts over" {
  tab = open_trio()
  for _ in 0..30 { tab.press_in(css("#tangle"), "right") }
  expect playhead(tab) == 5.0 and tab.attribute(css(".playhead"), "d") == "M590 2V206"
  tab.click("Play")
  listen(500ms)
  expect pitches(:eve) == [48]
}

test "half the pace takes twice the time, and the meeting can be heard from just before it" {
  tab = open_trio()
  tab.type("Pace", "60")
  expect tempos(tab) == ["150 bpm", "60 bpm", "24 bpm"]
  expect entrances(tab) == ["4.20 s", "3.00 s", "0.00 s"]
  tab.click("Hear them meet")
  listen(3200ms)
  expect pitches(:eve) == [52, 55]
  expect Tape.heard().count(it => it.tone.is_marked) == 3
}

// Two steps at half the pace take a second, and Eve's last two then end the pass at 4.75 seconds.
test "the passage is shaded from the meeting until the twins part" {
  tab = open_trio()
  expect tab.count(css("#tangle .together")) == 0
  tab.type("Tempo", "50")
  tab.type("Length", "2")
  expect tab.attribute(css("#tangle .together"), "d") == "M329.5 10H445.3V206H329.5Z"
}

// Where a twin's notes are along the time axis, both on its thread and in its lane.
fn ticks(tab: BrowserTab, name: Str) -> List<Text> {
  List.filled_by(tab.count(css(".twin-{name} .beat")), i => {
    beat = ".twin-{name} .beat:nth-of-type({i + 1})"
    x = tab.attribute(css("{beat} circle"), "cx") else panic("a note has a dot")
    expect tab.attribute(css("{beat} path"), "d")?.starts_with("M{x} ") == true
    x
  })
}

// A second is 110 wide, and the second and third notes are late by 0.04, 0.1 and 0.25 seconds.
test "a swung note is drawn where it's heard, and is filled in only then" {
  tab = open_piece(swung(trio(), 40))
  expect ticks(tab, "ada") == ["271", "286.4", "308.4", "315", "337"]
  expect ticks(tab, "bob") == ["205", "243.5", "298.5", "315", "370"]
  expect ticks(tab, "eve") == ["40", "136.3", "273.8", "315", "452.5"]
  for _ in 0..3 { tab.press_in(css("#tangle"), "right") }
  expect tab.count(css(".played")) == 1
  tab.press_in(css("#tangle"), "right")
  expect tab.count(css(".played")) == 2
}

// They meet at 3.4 times 0.625 seconds, and Eve still ends the pass at 5.
test "the threads cross at a star that's on an off-beat" {
  tab = open_piece(swung(trio(), 40))
  tab.click("Meet on note 3")
  expect tab.attribute(css(".knot"), "transform") == "translate(273.8 86.5) scale(0.9)"
  for name in ["ada", "bob", "eve"] {
    points = tab.attribute(css(".thread.twin-{name} polyline"), "points") else ""
    expect points.contains(" 273.8,86.5 ") and ticks(tab, name)[2] == "273.8"
  }
}
