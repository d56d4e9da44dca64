import test_tabs { BrowserTab, css, open_tab }
import ../helpers { FakeSpeaker, Reel, Tape, listen, open_piece, open_trio, saved_piece }
import ../rules/fixtures { crossing, swung, trio }
import ../rules/piece { Piece }
import ../sound/speaker { Speaker }
import ../rules/passage

with test_tabs, Tape = Reel {}, Speaker = FakeSpeaker {}

test "each twin is drawn where it stands, at the size that the room gives it" {
  tab = open_trio()
  expect tab.attribute(css(".walker.twin-ada"), "transform") == "translate(205 232) scale(0.4)"
  expect tab.attribute(css(".walker.twin-bob"), "transform") == "translate(493.8 388) scale(1)"
  expect tab.attribute(css(".walker.twin-eve"), "transform") == "translate(935 528) scale(2.5)"
}

test "twins are dim until they enter, and are all lit as they meet" {
  tab = open_trio()
  expect tab.count(css(".walker.silent")) == 0
  tab.click("Play")
  listen(1800ms)
  expect tab.count(css(".walker.silent")) == 1 and tab.count(css(".twin-ada.silent")) == 1
  listen(650ms)
  expect tab.count(css(".spotlight")) == 0
  listen(250ms)
  expect tab.count(css(".spotlight")) == 3 and tab.count(css(".walker.silent")) == 0
}

// The last note is three quarters of the way from 0, 400 to 600, 1000, which is at 450, 850.
test "a walking twin is on its star at the meeting" {
  tab = open_trio()
  tab.click("Slow down")
  tab.click("Meet on note 5")
  for _ in 0..15 { tab.press_in(css("#tangle"), "right") }

  place = "translate(448.9 471.4) scale(1.295)"
  expect tab.texts(css("#meeting")) == ["They meet on note 5 at 3.75 s."]
  expect tab.attribute(css(".walker.twin-ada"), "transform") == place
  expect tab.attribute(css(".trail.twin-ada .star"), "transform") == "{place} scale(1.5)"
}

// With the star on the second step, Eve's swung note is at 0.625 * 1.2 s. Ada has then gone 1.2
// eighths of the way from 0, 400 to 600, 1000, which is to 90, 490.
test "a twin is on its star and its ripple as it plays a swung note" {
  var piece = swung(trio(), 20)
  piece.melody.move_mark(1)
  tab = open_piece(piece)
  tab.click("Slow down")
  for _ in 0..2 { tab.press_in(css("#tangle"), "right") }
  expect tab.count(css(".spotlight")) == 0
  tab.press_in(css("#tangle"), "right")
  expect tab.count(css(".spotlight")) == 3

  place = "{standing_at(Spot { x: 90, y: 490 })}"
  expect place_of(tab, ".walker.twin-ada") == place
  expect place_of(tab, ".trail.twin-ada .star") == "{place} scale(1.5)"
  expect place_of(tab, ".trail.twin-ada ellipse:nth-of-type(2)") == place
  expect place_of(tab, `.ripple.twin-ada[opacity="1"]`) == place
}

// Eve's second step begins at 0.625 s, and its note at 0.9375. Her first ripple is gone by 0.7.
test "a ripple waits for a swung note" {
  tab = open_piece(swung(trio(), 50))
  for _ in 0..3 { tab.press_in(css("#tangle"), "right") }
  expect tab.count(css(".ripple")) == 0
  tab.press_in(css("#tangle"), "right")
  expect tab.count(css(".ripple.twin-eve")) == 1
}

fn click_at(tab: BrowserTab, x: F64, y: F64) {
  tab.point_at(css("#room"), x, y)
  tab.pointer_down()
  tab.pointer_up()
}

test "of two twins in the middle of the floor, the chosen one is in front, and takes a click" {
  tab = open_tab("/")
  tab.click("Pieces")
  tab.click("Empty room")
  for name in ["ada", "bob"] {
    tab.click(css(".member.twin-{name}"))
    for _ in 0..2 { tab.press_in(css(".keys"), "enter") }
  }

  tab.click(css(".member.twin-ada"))
  expect tab.count(css(".walker.twin-bob + .walker.twin-ada")) == 1
  click_at(tab, 494.0, 340.0)
  expect tab.is_visible("Remove Ada")
}

// A twin stands on each spot, in the order of their names.
fn crowd(spots: [Spot]) -> Piece {
  var piece = trio()
  for i, spot in spots {
    walk = fixtures.standing_at(spot.x, spot.y)
    if i < piece.twins.size { piece.redraw(i, walk) } else { piece.add_twin(walk) }
  }

  piece
}

// A hand never puts two twins on the very same spot, so they're also tried a little apart.
test "whichever of six twins on one spot is chosen, a press there takes that one" {
  set_time_limit(120s)
  (x, y) = each((0, 0), (500, 500), (1000, 975))
  spread = each(0, 5)
  tab = open_piece(crowd(List.filled_by(6, i => Spot { x, y: y + spread * i })))
  for name in Name.all {
    tab.click(css(".member.twin-{name.name}"))
    feet = Spot { x, y }
    click_at(tab, project(feet).x, project(feet).y - 0.05 * F64(feet.size()))
    expect tab.is_visible("Remove {name.label}")
  }
}

test "the chosen twin's walk and star are drawn over the others" {
  tab = open_trio()
  for name in ["ada", "bob", "eve"] {
    tab.click(css(".member.twin-{name}"))
    expect tab.count(css(".trail ~ .trail ~ .trail.twin-{name}")) == 1
  }
}

test "a twin who's clearly nearer still stands in front of the chosen one" {
  tab = open_piece(crowd([Spot { x: 500, y: 400 }, room.middle]))
  expect tab.is_visible("Remove Ada")
  click_at(tab, 494.0, 320.0)
  expect tab.is_visible("Remove Bob")
}

test "a star in the huge corner is clear of the words there" {
  tab = open_trio()
  tab.resize(each(1280, 390), 800)
  expect not tab.bounding_box(css(".twin-eve .star")).overlaps(tab.bounding_box(css(".huge")))
}

// Pointing at an element fails if another is in the way.
test "nothing along the front wall covers the huge corner's words, even as the twins meet" {
  set_time_limit(120s)
  tab = open_piece(crowd(List.filled_by(6, i => Spot { x: 1000 - 60 * i, y: 1000 })))
  tab.resize(each(1280, 390), 800)
  tab.click("Meet on note 1")
  tab.press_in(css("#tangle"), "right")
  expect tab.count(css(".spotlight")) == 6
  words = tab.bounding_box(css(".huge"))
  for i in 1..8 {
    tab.point_at(css(".huge"), words.width * F64(i) / 8.0, words.height / 3.0)
  }
}

fn place_of(tab: BrowserTab, target: Str) -> Text {
  tab.attribute(css(target), "transform") else panic("it isn't drawn")
}

// The line runs from 778, 1000 on the front wall to 1000, 778 on the right one.
test "in a passage at half the pace, the stars and the twins are on its line, at twice the size" {
  tab = open_piece(crossing(0, 50, 3))
  drawn = tab.attribute(css(".trail.twin-ada polyline"), "points")
  expect tab.count(css(".line")) == 0 and tab.count(css(".detour")) == 0
  tab.type("Length", "8")
  expect tab.attribute(css(".trail.twin-ada polyline:not(.detour)"), "points") == drawn
  expect tab.count(css(".detour")) == 2
  line = tab.attribute(css(".line"), "points") else ""
  expect line.starts_with("737.4,520 ") and line.ends_with(" 902.8,477.4")

  for _ in 0..36 { tab.press_in(css("#tangle"), "right") }
  for (name, at) in [("ada", "translate(738.2 519.8)"), ("bob", "translate(902.1 477.6)")] {
    expect place_of(tab, ".trail.twin-{name} .star") == "{at} scale(2) scale(1.5)"
    expect place_of(tab, ".walker.twin-{name}") == "{at} scale(2)"
    expect place_of(tab, ".ripple.twin-{name}") == "{at} scale(2)"
  }
}

test "a full-length passage at the slowest or the quickest tempo keeps the twins in a corner" {
  (tempo, corner) =
    each((40, "translate(935 528) scale(2.5)"), (250, "translate(205 232) scale(0.4)"))
  var piece = crossing(48, tempo, 8)
  piece.melody.move_mark(0)
  tab = open_piece(piece)
  for x in [40.0, 300.0, 599.0] {
    tab.point_at(css("#tangle"), x, 50.0)
    tab.pointer_down()
    tab.pointer_up()
    expect place_of(tab, ".walker.twin-ada") == corner
      and place_of(tab, ".walker.twin-bob") == corner
  }
}

test "a twin who's led off the line follows the hand, and the line stays" {
  var piece = trio()
  piece.melody.move_mark(0)
  piece.passage.length = 8
  tab = open_piece(piece)
  line = tab.attribute(css(".line"), "points")
  expect place_of(tab, ".walker.twin-ada") == "translate(493.8 388) scale(1)"
  tab.point_at(css("#room"), 494.0, 340.0)
  tab.pointer_down()
  tab.point_at(css("#room"), 1100.0, 600.0)
  expect place_of(tab, ".walker.twin-ada") == "translate(935 528) scale(2.5)"
  tab.pointer_up()
  expect tab.attribute(css(".line"), "points") == line
  piece.redraw(0, saved_piece(tab).twins[0].walk)
  expect saved_piece(tab) == piece and piece.twins[0].walk.spots[0] == room.middle
}

// A huge twin's spotlight reaches out of the picture, and a slow passage makes every twin huge.
test "a spotlight is never in the way of a button" {
  set_time_limit(120s)
  var piece = crowd(List.filled_by(6, i => Spot { x: 1000 - 100 * i, y: 1000 }))
  piece.melody.move_mark(0)
  piece.passage = passage.Passage { length: 8, tempo: 50 }
  tab = open_piece(piece)
  tab.resize(1280, 800)
  tab.press_in(css("#tangle"), "right")
  expect tab.count(css(".spotlight")) == 6
  for label in ["Hear them meet", "Rewind", "Repeat"] {
    box = tab.bounding_box(label)
    for i in 1..4 {
      tab.point_at(label, box.width * F64(i) / 4.0, box.height / 2.0)
    }
  }
}
