import test_tabs { BrowserTab, css, open_tab }
import ../helpers {
  FakeSpeaker, Reel, Tape, copied_link, entrances, heard_from, listen, meeting, milliseconds,
  open_on_phone, open_piece, open_trio, pitches, saved_piece, tempos,
}
import ../rules/examples { Example }
import ../rules/fixtures { crossing, link_before_swing, swung, trio }
import ../sound/speaker { Speaker }

with test_tabs, Tape = Reel {}, Speaker = FakeSpeaker {}

fn shown_swing(tab: BrowserTab) -> Text { tab.texts(css(".swing output")).join(" ") }

fn expect_both_to_play(tab: BrowserTab, times: List<Int>) {
  so_far = Tape.heard().size
  tab.click("Play")
  listen(6s)
  expect milliseconds(:ada, skipping: so_far) == times
  expect heard_from(:bob).map(it => it.time) == heard_from(:ada).map(it => it.time)
  expect tempos(tab) == ["120 bpm", "120 bpm"]
}

test "the off-beats are heard late, and one Undo gives back the last swing" {
  set_time_limit(120s)
  var piece = Example.blank.piece()
  for step in [0, 1, 2, 3, 15] { piece.melody.write(step, 5) }
  tab = open_piece(piece)
  tab.click("Repeat")
  tab.click("Stand still")
  tab.type("Pace", "120")
  expect shown_swing(tab) == "0%"
  tab.type("Swing", "50")
  expect_both_to_play(tab, [0, 375, 500, 875, 2000, 3875])
  tab.type("Swing", "20")
  expect_both_to_play(tab, [0, 300, 500, 800, 2000, 3800])
  tab.click("Undo")
  expect shown_swing(tab) == "50%"
  expect_both_to_play(tab, [0, 375, 500, 875, 2000, 3875])
}

// Each twin's tempo curve and its walk, as they're drawn.
fn curves_and_walks(tab: BrowserTab) -> List<Text> {
  [".member.twin-ada", ".member.twin-bob", ".trail.twin-ada", ".trail.twin-bob"].map(target => {
    tab.attribute(css("{target} polyline"), "points") else panic("it isn't drawn")
  })
}

test "swing changes no walk, no tempo curve and no tempo that's shown" {
  tab = open_piece(Example.crossing.piece())
  before = curves_and_walks(tab)
  tab.type("Swing", "50")
  expect saved_piece(tab) == swung(Example.crossing.piece(), 50)
  expect tempos(tab) == ["69–251 bpm", "69–251 bpm"] and curves_and_walks(tab) == before
  expect entrances(tab) + meeting(tab) == ["0.00 s", "3.65 s", "7.66 s"]
}

test "a reload or a link gives the same swing, passage and times" {
  tab = open_piece(crossing(8, 50, 3))
  tab.type("Swing", "50")
  threads = tab.attribute(css(".thread.twin-ada polyline"), "points")
  friend = open_tab(copied_link(tab), browser: "friend")
  tab.reload()
  for other in [tab, friend] {
    expect shown_swing(other) == "50%" and saved_piece(other) == swung(crossing(8, 50, 3), 50)
    expect other.attribute(css(".thread.twin-ada polyline"), "points") == threads
  }
}

test "a new swing begins the pass again" {
  set_time_limit(120s)
  tab = open_piece(Example.crossing.piece())
  tab.click("Play")
  listen(2s)
  opening = pitches(:ada)
  tab.type("Swing", "33")
  listen(1200ms)
  expect pitches(:ada) == opening + opening[..3]
  expect milliseconds(:ada, skipping: opening.size).map(time => (time + 5) / 10) == [0, 57, 85]
}

test "a new swing begins the pass again even if there's no note on an off-beat" {
  var piece = trio()
  for step in [1, 3] { piece.melody.erase(step) }
  tab = open_piece(piece)
  tab.click("Play")
  listen(1s)
  tab.click("More swing")
  listen(1s)
  expect pitches(:eve) == [48, 48]
}

test "an old link opens with no swing, even in place of a piece that has some" {
  tab = open_piece(swung(trio(), 33))
  tab.visit("/#{link_before_swing}")
  tab.click("Replace")
  expect shown_swing(tab) == "0%"
  expect ["Length", "Tempo", "Ease"].map(label => tab.value(label)) == ["16", "90", "3"]
  expect tab.texts(css("#parting")) == ["They stay together until 11.53 s."]
}

test "the buttons and the arrow keys move the swing by one, and stop at its ends" {
  tab = open_trio()
  expect tab.is_disabled("Less swing")
  tab.click("More swing")
  tab.press_in("Swing", "right")
  expect shown_swing(tab) == "2%" and saved_piece(tab) == swung(trio(), 2)
  tab.click("Less swing")
  expect saved_piece(tab) == swung(trio(), 1)
  tab.type("Swing", "50")
  tab.press_in("Swing", "right")
  expect shown_swing(tab) == "50%" and tab.is_disabled("More swing")
}

fn pace_and_meeting(tab: BrowserTab) -> List<Text> { tab.texts(css(".pace output")) + meeting(tab) }

test "the pace shows as it's dragged but is set as it's let go, and a drag or a key is one Undo" {
  set_time_limit(120s)
  tab = open_tab("/")
  expect tab.count(css(".pace button")) == 0
  box = tab.bounding_box("Pace")
  tab.point_at("Pace", box.width / 2.0, box.height / 2.0)
  tab.pointer_down()
  tab.point_at("Pace", box.width + 20.0, box.height / 2.0)
  expect pace_and_meeting(tab) == ["180 bpm", "13.24 s"] and tab.is_disabled("Undo")
  tab.pointer_up()
  expect pace_and_meeting(tab) == ["180 bpm", "8.53 s"]
  tab.press("left")
  expect pace_and_meeting(tab) == ["179 bpm", "8.58 s"]
  tab.click("Undo")
  expect pace_and_meeting(tab) == ["180 bpm", "8.53 s"]
  tab.click("Undo")
  expect pace_and_meeting(tab) == ["116 bpm", "13.24 s"] and tab.is_disabled("Undo")
}

test "on a phone, the pace's slider fills its row" {
  set_time_limit(120s)
  tab = open_on_phone(390)
  (row, figure) = (tab.bounding_box(css(".pace")), tab.bounding_box(css(".pace output")))
  expect (figure.x + figure.width).is_near(row.x + row.width, 1.0)
}
