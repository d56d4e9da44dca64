// A swipe that scrolls the page does nothing else.
import test_tabs { BrowserTab, css }
import ./helpers { FakeSpeaker, Reel, Tape, listen, open_on_phone, playhead }
import ./sound/speaker { Speaker }

with test_tabs, Tape = Reel {}, Speaker = FakeSpeaker {}

fn scrolled(tab: BrowserTab) -> F64 { -tab.bounding_box(css(".page")).y }

fn readings(tab: BrowserTab) -> List<Text> { tab.texts(css("output")) }

const untouched: List<Text> = ["0 eighths", "100%, 116 bpm", "0 eighths", "0%", "116 bpm"]

test "a swipe down from a slider or the tangle scrolls the page, and the pass goes on" {
  set_time_limit(120s)
  tab = open_on_phone(390)
  tab.tap("Play")
  listen(2s)
  for target in ["Swing", "Pace", "Length", "Tempo", "Ease", "Playhead"] {
    box = tab.bounding_box(target)
    (x, y) = (box.width * 0.8, box.height / 2.0)
    time = playhead(tab)
    tab.finger_down(target, x, y)
    before = scrolled(tab)
    tab.finger_move(target, x, y + 80.0)
    tab.finger_up()
    listen(200ms)
    expect readings(tab) == untouched and tab.is_disabled("Undo")
    expect scrolled(tab) < before and time < playhead(tab) < time + 1.0
  }

  tab.reload()
  expect readings(tab) == untouched
}

test "a drag along a slider sets it, and so does a tap on its track, each as one step of Undo" {
  set_time_limit(120s)
  tab = open_on_phone(390)
  box = tab.bounding_box("Swing")
  tab.finger_down("Swing", 8.0, box.height / 2.0)
  tab.finger_move("Swing", box.width, box.height / 2.0)
  tab.finger_up()
  tab.finger_down("Pace", 2.0, box.height / 2.0)
  tab.finger_up()
  expect readings(tab)[3..] == ["50%", "50 bpm"]
  tab.tap("Undo")
  expect readings(tab)[3..] == ["50%", "116 bpm"]
  tab.tap("Undo")
  expect readings(tab) == untouched and tab.is_disabled("Undo")
}
