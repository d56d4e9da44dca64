import random
import test_tabs { BrowserTab, css, open_tab }
import ../helpers {
  FakeSpeaker, Reel, Tape, entrances, expect_only_redrawn, listen, open_on_phone, open_trio,
  pitches, saved_piece, tempos,
}
import ../rules/fixtures { trio }
import ../rules/walk { Walk }
import ../sound/speaker { Speaker }

with test_tabs, Tape = Reel {}, Speaker = FakeSpeaker {}

const untouched: List<Text> = ["300 bpm", "120 bpm", "48 bpm"]

fn picture() -> Text { css("#room") }

// Drags from the front corner to the back one, where the tempo is the room's own, and holds on.
fn drag_across(tab: BrowserTab) {
  tab.point_at(picture(), 30.0, 500.0)
  tab.pointer_down()
  tab.point_at(picture(), 820.0, 280.0)
}

test "the entrances follow a walk as it's drawn, and it's kept when it's let go" {
  tab = open_trio()
  drag_across(tab)
  expect entrances(tab) == ["1.50 s", "1.50 s", "0.00 s"]
  expect tab.attribute(css(".walker.twin-ada"), "transform") == "translate(790 300) scale(1)"
  tab.pointer_up()
  tab.point_at(picture(), 400.0, 300.0)
  expect tab.attribute(css(".walker.twin-ada"), "transform") == "translate(45 492) scale(1)"
  tab.reload()
  expect tempos(tab) == ["120 bpm", "120 bpm", "48 bpm"]
  expect tab.count(css(".trail.twin-ada ellipse")) == 5
  expect tab.attribute(css(".trail.twin-ada .star"), "transform")
    == "translate(493.8 388) scale(1) scale(1.5)"
}

test "a twin who's led by the head sets off from where its feet are" {
  tab = open_trio()
  tab.point_at(picture(), 494.0, 295.0)
  tab.pointer_down()
  tab.point_at(picture(), 1100.0, 600.0)
  tab.pointer_up()
  expect tempos(tab) == ["300 bpm", "51–114 bpm", "48 bpm"]
}

test "drawing changes the walk of the twin who's led, or else the chosen one's, and nothing more" {
  tab = open_trio()
  tab.click(css(".member.twin-eve"))
  (x, y, index) = each((205.0, 210.0, 0), (494.0, 340.0, 1), (300.0, 450.0, 2))
  tab.point_at(picture(), x, y)
  tab.pointer_down()
  tab.point_at(picture(), 700.0, 350.0)
  tab.point_at(picture(), 600.0, 480.0)
  tab.pointer_up()
  expect_only_redrawn(tab, index)
}

test "a walk that's half drawn can't undo one that another tab has just changed" {
  tab = open_trio()
  other = open_tab("/")
  drag_across(tab)
  other.click(css(".member.twin-eve"))
  other.click("Sway")
  tab.pointer_up()
  expect_only_redrawn(tab, 2)
}

test "a twin is still held after it has passed behind another" {
  tab = open_trio()
  tab.finger_down(picture(), 935.0, 400.0)
  tab.finger_move(picture(), 400.0, 180.0)
  tab.finger_move(picture(), 1200.0, 600.0)
  tab.finger_up()
  drawn = tempos(tab)
  tab.reload()
  expect drawn != untouched and tempos(tab) == drawn
}

test "a click chooses a twin, and never wipes out a walk" {
  tab = open_trio()
  for (x, y) in [(494.0, 340.0), (300.0, 450.0)] {
    tab.point_at(picture(), x, y)
    tab.pointer_down()
    tab.point_at(picture(), x + 2.0, y + 2.0)
    tab.pointer_up()
  }

  expect tab.is_visible("Remove Bob")
  expect tempos(tab) == untouched
}

test "on a narrow phone, a tap on Otto that slips a pixel chooses him, and he keeps his walk" {
  set_time_limit(120s)
  tab = open_on_phone(344)
  (room, otto) = (tab.bounding_box(picture()), tab.bounding_box(css(".walker.twin-otto")))
  stage = tab.bounding_box(css(".stage"))
  (x, y) = (otto.x - stage.x + otto.width / 2.0, otto.y - stage.y + otto.height / 2.0)
  if each(true, false) {
    tab.finger_down(css(".stage"), x, y)
    tab.finger_move(css(".stage"), x + 1.0, y)
    tab.finger_up()
  } else {
    tab.point_at(css(".stage"), x, y)
    tab.pointer_down()
    tab.point_at(css(".stage"), x + 1.0, y)
    tab.pointer_up()
  }

  expect tab.is_visible("Remove Otto") and tab.is_disabled("Undo")
  expect (tempos(tab)[3], entrances(tab)[3]) == ("85–184 bpm", "5.97 s")
  expect tab.bounding_box(picture()) == room
}

test "Escape gives up a walk that's half drawn" {
  tab = open_trio()
  drag_across(tab)
  tab.press("escape")
  tab.point_at(picture(), 500.0, 400.0)
  tab.pointer_up()
  expect tempos(tab) == untouched
}

test "a second finger is ignored, and an interrupted touch changes nothing" {
  tab = open_trio()
  tab.finger_down(picture(), 30.0, 500.0)
  tab.finger_move(picture(), 600.0, 450.0)
  drawn = tempos(tab)
  tab.finger_down(picture(), 935.0, 400.0, finger: 2)
  tab.finger_move(picture(), 300.0, 300.0, finger: 2)
  tab.finger_up(finger: 2)
  expect drawn != untouched and tempos(tab) == drawn
  tab.cancel_touch()
  expect tempos(tab) == untouched
}

test "a twin sings alone while it's led, and then the piece begins again" {
  set_time_limit(120s)
  tab = open_trio()
  tab.click("Play")
  listen(200ms)
  drag_across(tab)
  listen(1900ms)
  expect pitches(:ada) == [72, 74, 76, 79, 81] and pitches(:eve) == [48]
  tab.pointer_up()
  listen(5s)
  expect pitches(:eve) == [48, 48, 50, 52, 55, 57]
}

test "a twin who's led sings evenly, whatever the swing" {
  set_time_limit(120s)
  tab = open_trio()
  tab.type("Swing", each("0", "50"))
  tab.press_in(css(".keys"), "enter")
  for _ in 0..130 { listen(10ms) }

  // The notes are on steps 1, 2, 4 and 5, and a step in the middle takes a quarter of a second. The
  // fake speaker's clock moves at the end of a wait, so it's 10 ms behind for all but the first.
  sung = Tape.heard()
  expect sung.map(it => (it.time - sung[0].time) / 1000) == [0, 240, 740, 990]
  expect sung.all(it => it.tone.length == 250_000)
}

// The cross starts in the middle, and four presses take it a tenth of the way across the floor.
test "a walk can be drawn with the keys alone" {
  tab = open_trio()
  tab.press_in(css(".keys"), "enter")
  for _ in 0..4 { tab.press("right") }
  tab.press("enter")
  tab.press("enter")
  tab.reload()
  expect tempos(tab) == ["111–119 bpm", "120 bpm", "48 bpm"]
}

table Arrow | across: Int | forward: Int {
  left      | -25         | 0
  right     | 25          | 0
  up        | 0           | -25
  down      | 0           | 25
}

// Each leg is two keys in turn, so that it can run at any angle, and into a wall.
test "the keys draw whatever line they're steered along, for the chosen twin alone" {
  set_time_limit(120s)
  var rng = random.new(each(0..12))
  is_eve = rng.below(2) == 0
  tab = open_trio()
  if is_eve { tab.click(css(".member.twin-eve")) }
  tab.focus(css(".keys"))
  var x = 500, y = 500, line = List<Spot>()
  for _ in 0..3 {
    (one, other) = (Arrow.all[rng.below(4)], Arrow.all[rng.below(4)])
    for i in 0..rng.below(32) {
      arrow = if i % 4 == 3 { other } else { one }
      tab.press(arrow.name)
      x = (x + arrow.across).clamp(0, 1000)
      y = (y + arrow.forward).clamp(0, 1000)
    }

    if line.last() == Spot { x, y } { continue }
    tab.press("enter")
    line.push(Spot { x, y })
  }

  tab.press("enter")
  var expected = trio()
  expected.redraw(if is_eve { 2 } else { 0 }, Walk.along(line))
  expect saved_piece(tab) == expected
}

test "a walk that's half drawn by the keys shows, and is kept by Tab but given up by Escape" {
  tab = open_trio()
  for key in ["enter", "up", "up", "left", "left"] { tab.press_in(css(".keys"), key) }
  expect tab.attribute(css(".walker.twin-ada"), "transform") == "translate(458 373.1) scale(0.917)"
  expect tempos(tab)[0] == "121–130 bpm" and saved_piece(tab) == trio()
  (key, kept) = each(("tab", "121–130 bpm"), ("escape", "300 bpm"))
  tab.press(key)
  expect tempos(tab)[0] == kept
  tab.reload()
  expect tempos(tab)[0] == kept
}

test "choosing a twin in the list keeps a walk that's half drawn by the keys, but in the room doesn't" {
  set_time_limit(120s)
  tab = open_tab("/")
  tab.press_in(css(".keys"), "enter")
  for _ in 0..6 { tab.press("right") }
  if each(true, false) {
    tab.click(css(".member.twin-otto"))
    expect (tempos(tab)[0], entrances(tab)[0]) == ("102–116 bpm", "4.60 s")
  } else {
    tab.click(css(".walker.twin-otto"))
    expect (tempos(tab)[0], entrances(tab)[0]) == ("70–245 bpm", "7.95 s")
    expect tab.is_disabled("Undo")
  }

  expect tab.is_visible("Remove Otto")
}

test "the cross comes with the keys, and not with Space after a walk by mouse" {
  tab = open_trio()
  tab.focus(css(".keys"))
  expect tab.is_visible(css(".cross"))
  drag_across(tab)
  tab.pointer_up()
  tab.press("space")
  expect tab.is_visible("Pause") and not tab.is_visible(css(".cross"))
}
