import test_tabs { BrowserTab, css, open_tab }
import ../helpers { FakeSpeaker, Reel, Tape, listen, open_piece, open_trio }
import ../rules/fixtures { trio }
import ../rules/piece { Piece }
import ../sound/speaker { Speaker }

with test_tabs, Tape = Reel {}, Speaker = FakeSpeaker {}

test "each twin is drawn where it stands, at the size that the room gives it" {
  tab = open_trio()
  expect tab.attribute(css(".walker.twin-ada"), "transform") == "translate(205 232) scale(0.4)"
  expect tab.attribute(css(".walker.twin-bob"), "transform") == "translate(493.8 388) scale(1)"
  expect tab.attribute(css(".walker.twin-eve"), "transform") == "translate(935 528) scale(2.5)"
}

test "twins are dim until they enter, and are all lit as they meet" {
  tab = open_trio()
  expect tab.count(css(".walker.silent")) == 0
  tab.click("Play")
  listen(1800ms)
  expect tab.count(css(".walker.silent")) == 1 and tab.count(css(".twin-ada.silent")) == 1
  listen(650ms)
  expect tab.count(css(".spotlight")) == 0
  listen(250ms)
  expect tab.count(css(".spotlight")) == 3 and tab.count(css(".walker.silent")) == 0
}

// The last note is three quarters of the way from 0, 400 to 600, 1000, which is at 450, 850.
test "a walking twin is on its star at the meeting" {
  tab = open_trio()
  tab.click("Slow down")
  tab.click("Meet on note 5")
  for _ in 0..15 { tab.press_in(css("#tangle"), "right") }

  place = "translate(448.9 471.4) scale(1.295)"
  expect tab.texts(css("#meeting")) == ["They meet on note 5 at 3.75 s."]
  expect tab.attribute(css(".walker.twin-ada"), "transform") == place
  expect tab.attribute(css(".trail.twin-ada .star"), "transform") == "{place} scale(1.5)"
}

fn click_at(tab: BrowserTab, x: F64, y: F64) {
  tab.point_at(css("#room"), x, y)
  tab.pointer_down()
  tab.pointer_up()
}

test "of two twins in the middle of the floor, the chosen one is in front, and takes a click" {
  tab = open_tab("/")
  tab.click("Pieces")
  tab.click("Empty room")
  for name in ["ada", "bob"] {
    tab.click(css(".member.twin-{name}"))
    for _ in 0..2 { tab.press_in(css(".keys"), "enter") }
  }

  tab.click(css(".member.twin-ada"))
  expect tab.count(css(".walker.twin-bob + .walker.twin-ada")) == 1
  click_at(tab, 494.0, 340.0)
  expect tab.is_visible("Remove Ada")
}

// A twin stands on each spot, in the order of their names.
fn crowd(spots: [Spot]) -> Piece {
  var piece = trio()
  for i, spot in spots {
    walk = fixtures.standing_at(spot.x, spot.y)
    if i < piece.twins.size { piece.redraw(i, walk) } else { piece.add_twin(walk) }
  }

  piece
}

// A hand never puts two twins on the very same spot, so they're also tried a little apart.
test "whichever of six twins on one spot is chosen, a press there takes that one" {
  set_time_limit(120s)
  (x, y) = each((0, 0), (500, 500), (1000, 975))
  spread = each(0, 5)
  tab = open_piece(crowd(List.filled_by(6, i => Spot { x, y: y + spread * i })))
  for name in Name.all {
    tab.click(css(".member.twin-{name.name}"))
    feet = Spot { x, y }
    click_at(tab, project(feet).x, project(feet).y - 0.05 * F64(feet.size()))
    expect tab.is_visible("Remove {name.label}")
  }
}

test "the chosen twin's walk and star are drawn over the others" {
  tab = open_trio()
  for name in ["ada", "bob", "eve"] {
    tab.click(css(".member.twin-{name}"))
    expect tab.count(css(".trail ~ .trail ~ .trail.twin-{name}")) == 1
  }
}

test "a twin who's clearly nearer still stands in front of the chosen one" {
  tab = open_piece(crowd([Spot { x: 500, y: 400 }, room.middle]))
  expect tab.is_visible("Remove Ada")
  click_at(tab, 494.0, 320.0)
  expect tab.is_visible("Remove Bob")
}

test "a star in the huge corner is clear of the words there" {
  tab = open_trio()
  tab.resize(each(1280, 390), 800)
  expect not tab.bounding_box(css(".twin-eve .star")).overlaps(tab.bounding_box(css(".huge")))
}

// Pointing at an element fails if another is in the way.
test "nothing along the front wall covers those words, even as the twins meet" {
  set_time_limit(120s)
  tab = open_piece(crowd(List.filled_by(6, i => Spot { x: 1000 - 60 * i, y: 1000 })))
  tab.resize(each(1280, 390), 800)
  tab.click("Meet on note 1")
  tab.press_in(css("#tangle"), "right")
  expect tab.count(css(".spotlight")) == 6
  words = tab.bounding_box(css(".huge"))
  for i in 1..8 {
    tab.point_at(css(".huge"), words.width * F64(i) / 8.0, words.height / 3.0)
  }
}
