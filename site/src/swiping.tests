// A swipe that scrolls the page does nothing else.
import json
import random
import test_tabs { BrowserTab, css }
import ./helpers {
  FakeSpeaker, Reel, Tape, listen, open_example, open_on_phone, open_trio, playhead, readings,
  saved_piece,
}
import ./rules/fixtures { trio }
import ./rules/score { Score }
import ./rules/tones
import ./sound/speaker { Speaker }

with test_tabs, Tape = Reel {}, Speaker = FakeSpeaker {}

fn scrolled(tab: BrowserTab) -> F64 { -tab.bounding_box(css(".page")).y }

const untouched: List<Text> = ["0 eighths", "100%, 116 bpm", "0 eighths", "0%", "116 bpm"]

test "a swipe down from a slider or the tangle scrolls the page, and the pass goes on" {
  set_time_limit(120s)
  tab = open_on_phone(390)
  tab.tap("Play")
  listen(2s)
  for target in ["Swing", "Pace", "Length", "Tempo", "Ease", "Playhead"] {
    box = tab.bounding_box(target)
    (x, y) = (box.width * 0.8, box.height / 2.0)
    time = playhead(tab)
    tab.finger_down(target, x, y)
    before = scrolled(tab)
    tab.finger_move(target, x, y + 80.0)
    tab.finger_up()
    listen(200ms)
    expect readings(tab) == untouched and tab.is_disabled("Undo")
    expect scrolled(tab) < before and time < playhead(tab) < time + 1.0
  }

  tab.reload()
  expect readings(tab) == untouched
}

test "a drag along a slider sets it, and so does a tap on its track, each as one step of Undo" {
  set_time_limit(120s)
  tab = open_on_phone(390)
  box = tab.bounding_box("Swing")
  tab.finger_down("Swing", 8.0, box.height / 2.0)
  tab.finger_move("Swing", box.width, box.height / 2.0)
  tab.finger_up()
  tab.finger_down("Pace", 2.0, box.height / 2.0)
  tab.finger_up()
  expect readings(tab)[3..] == ["50%", "50 bpm"]
  tab.tap("Undo")
  expect readings(tab)[3..] == ["50%", "116 bpm"]
  tab.tap("Undo")
  expect readings(tab) == untouched and tab.is_disabled("Undo")
}

test "a drag that sets off along a slider may then stray up the page" {
  set_time_limit(120s)
  tab = open_on_phone(390)
  tab.finger_down("Swing", 8.0, 8.0)
  tab.finger_move("Swing", 40.0, 8.0)
  held = readings(tab)
  tab.finger_move("Swing", 40.0, -100.0)
  tab.finger_up()
  expect held != untouched and readings(tab) == held and tab.is_enabled("Undo")
}

test "a slider whose touch is interrupted goes back, and can still be set" {
  set_time_limit(120s)
  tab = open_on_phone(390)
  for slider in ["Swing", "Pace"] {
    (box, before) = (tab.bounding_box(slider), tab.value(slider))
    tab.finger_down(slider, 8.0, box.height / 2.0)
    tab.finger_move(slider, box.width, box.height / 2.0)
    expect tab.value(slider) != before
    tab.cancel_touch()
    expect tab.value(slider) == before and readings(tab) == untouched
  }

  tab.press_in("Swing", "right")
  expect readings(tab)[3] == "1%"
}

test "a tap on the tangle or the grid does nothing until it's lifted" {
  set_time_limit(120s)
  tab = open_trio()
  tab.finger_down(css("#tangle"), 150.0, 50.0)
  expect playhead(tab) == 0.0
  tab.finger_up()
  expect playhead(tab) == 1.0
  for first_note in ["1: D5", "2: D4"] {
    before = tab.texts(css(".note"))
    tab.finger_down(css("#grid"), 5.0, 5.0)
    expect tab.texts(css(".note")) == before
    tab.finger_up()
    expect tab.texts(css(".note"))[0] == first_note
  }
}

test "a finger that slips on the grid writes where it landed, and a swipe only scrolls the grid" {
  set_time_limit(120s)
  tab = open_on_phone(390)
  open_example(tab, "Empty room")
  tab.scroll_by(css(".scroller"), -1000.0, 0.0)
  grid = tab.bounding_box(css("#grid"))
  step = grid.width / 16.0
  tab.finger_down(css("#grid"), 2.8 * step, 5.0)
  tab.finger_move(css("#grid"), 2.8 * step + 10.0, 5.0)
  tab.finger_up()
  expect tab.texts(css(".note")) == ["3: G5", "9: C5"]
  tab.finger_down(css("#grid"), 6.5 * step, 5.0)
  tab.finger_move(css("#grid"), 6.5 * step - 40.0, 5.0)
  tab.finger_up()
  expect tab.bounding_box(css("#grid")).x < grid.x
  expect tab.texts(css(".note")) == ["3: G5", "9: C5"]
  tab.tap("Undo")
  expect tab.texts(css(".note")) == ["9: C5"]
}

// On a phone, the chart is drawn 340 wide.
test "a finger that slips on the tangle moves the playhead to where it's lifted" {
  set_time_limit(120s)
  tab = open_on_phone(390)
  tab.tap(css("#tangle"))
  expect playhead(tab) == 8.2
  pixel = 340.0 / tab.bounding_box(css("#tangle")).width
  tab.finger_down(css("#tangle"), 170.0, 111.0)
  tab.finger_move(css("#tangle"), 170.0 + 10.0 * pixel, 111.0)
  tab.finger_up()
  expect playhead(tab) == 8.8
}

// The room is left out, since a finger there draws and never scrolls.
const parts: List<Text> = [
  ".transport", ".cast", ".passage", "section:has(#grid)", "section:has(#tangle)",
]

// Each finger rests for a moment, and then goes the way that the page can scroll. It may waver
// first, and it may slant by as much as 45 degrees, past which a browser doesn't scroll. A swipe
// takes about a second to test, and there are many buttons, so each of those gets just one.
test "whatever control a swipe begins on, the page scrolls and does nothing else" {
  set_time_limit(5m)
  part = parts[each(0..parts.size)]
  var rng = random.new(part.size)
  piece = trio()
  tab = open_on_phone(390)
  tab.store(:unsent, "piece", json.encode(piece))
  tab.reload()
  tab.set_frame_rate(2)
  tab.tap("Play")
  shown = tab.screen()
  corner = tab.bounding_box(css(part))
  buttons = tab.bounding_boxes(css("{part} button"))
  for box in tab.bounding_boxes(css("{part} :is(button, input, select, [tabindex])")) {
    ways: List<(F64, F64)> = [(8.0, 0.0), (0.0, rng.float()), (0.0, 1.0)]
    for (waver, slant) in if buttons.has(box) { [ways[rng.below(3)]] } else { ways } {
      x = (box.x - corner.x + box.width * (0.1 + 0.8 * rng.float())).round()
      y = (box.y - corner.y + box.height * (0.3 + 0.4 * rng.float())).round()
      tab.finger_down(css(part), x, y)
      listen(50ms)
      page = tab.bounding_box(css(".page"))
      can_go_up = page.y + page.height > 820.0 and tab.bounding_box(css(part)).y + y > 100.0
      down = if can_go_up { -40.0 } else { 40.0 }
      inward = if x < corner.width / 2.0 { 1.0 } else { -1.0 }
      if waver > 0.0 { tab.finger_move(css(part), x + inward * waver, y) }
      tab.finger_move(css(part), x + inward * slant * 40.0, y + down)
      tab.finger_up()
      expect scrolled(tab) != -page.y
      expect saved_piece(tab) == piece and tab.screen() == shown
    }
  }

  // What's been heard is one whole pass, in time, and no other note.
  score = Score(piece)
  listen(score.length() * 1us - Duration.from_ms((playhead(tab) * 1000.0).to_int_clamped()))
  (heard, pass) = (Tape.heard(), tones.of_all_twins(piece, score, tones.whole_pass(score)))
  expect heard.size == pass.size and pass.all(tone => heard.any(it => it.tone == tone))
  expect heard.all(it => it.time - it.tone.start == heard[0].time)
}
