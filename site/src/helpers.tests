// What the page tests share: a speaker that remembers, and a tab on the trio from the fixtures.
import json
import test_tabs { BrowserTab, css, open_blank_tab, open_tab, wait }
import ./rules/fixtures { trio }
import ./rules/piece { Piece }
import ./rules/time { Micros }
import ./rules/tones { Tone }
import ./rules/twin { Name }
import ./sound/speaker { Speaker }

// A tone, with the time on the page's clock at which it sounds.
pub data Sounding { time: Micros, tone: Tone }

pub port Tape {
  add(sounding: Sounding)
  heard() -> List<Sounding>
  drop_unheard()
}

pub shared data Reel { soundings: List<Sounding> = [] }

pub Reel is Tape {
  fn add(edit self, sounding: Sounding) { @soundings.push(sounding) }
  fn heard(self) -> List<Sounding> { @soundings.filter(has_begun).sorted_by(it => it.time) }
  fn drop_unheard(edit self) { @soundings.retain(has_begun) }
}

fn has_begun(sounding: Sounding) -> Bool { sounding.time < Clock.monotonic_micros() }

pub data FakeSpeaker { latency: Micros = 0 }

pub FakeSpeaker is Speaker {
  fn wake(self) -> Bool { true }
  fn is_awake(self) -> Bool { true }
  fn now(self) -> Micros { Clock.monotonic_micros() }
  fn delay(self) -> Micros { @latency }
  fn play(self, tone: Tone, time: Micros) { Tape.add(Sounding { time, tone }) }
  fn hush(self) { Tape.drop_unheard() }
}

// The fake speaker's clock moves only at the end of a wait, so a long one would be a stall.
pub fn listen(time: Duration) {
  var left = time
  while left > 0s {
    slice = if left > 200ms { 200ms } else { min(left, 50ms) }
    wait(slice)
    left -= slice
  }
}

pub fn heard_from(name: Name) -> List<Sounding> { Tape.heard().filter(it => it.tone.twin == name) }

pub fn pitches(name: Name) -> List<Int> { heard_from(name).map(it => it.tone.pitch) }

// When a twin's notes were heard, counted from the first note that anyone played. To count from a
// later one, give how many to skip.
pub fn milliseconds(name: Name, skipping: Int = 0) -> List<Int> {
  heard = Tape.heard()[skipping..]
  heard.filter(it => it.tone.twin == name).map(it => (it.time - heard[0].time) / 1000)
}

pub fn open_trio() -> BrowserTab { open_piece(trio()) }

pub fn open_piece(piece: Piece) -> BrowserTab {
  tab = open_tab("/")
  tab.store(:unsent, "piece", json.encode(piece))
  tab.reload()
  tab.set_frame_rate(20)
  tab
}

// A fresh browser in a narrow window, which shows "Eye to eye".
pub fn open_on_phone(width: Int, height: Int = 800, has_touch_screen: Bool = true) -> BrowserTab {
  tab = open_blank_tab()
  if has_touch_screen { tab.add_touch_screen() }
  tab.resize(width, height)
  tab.visit("/")
  tab.set_frame_rate(20)
  tab
}

pub fn open_example(tab: BrowserTab, title: Str) {
  tab.click("Pieces")
  tab.click(title)
}

// Steps count from 1, and degrees from 0 at the bottom.
pub fn point_at_cell(tab: BrowserTab, step: Int, degree: Int, step_count: Int) {
  grid = tab.bounding_box(css("#grid"))
  tab.point_at(
    css("#grid"),
    grid.width * (F64(step) - 0.5) / F64(step_count),
    grid.height * (11.5 - F64(degree)) / 12.0,
  )
}

// Gives the address to open, without its site.
pub fn copied_link(tab: BrowserTab) -> Text {
  tab.click("Share")
  tab.click("Copy a link")
  copied = tab.copied() else panic("nothing was copied")
  "/#{copied.cut('#').1 else ""}"
}

pub fn saved_piece(tab: BrowserTab) -> Piece {
  json.try_decode<Piece>(tab.stored(:unsent, "piece") else "") else panic("nothing is saved")
}

// The trio was saved with a new walk for the twin at `index`, and no other change.
pub fn expect_only_redrawn(tab: BrowserTab, index: Int) {
  saved = saved_piece(tab)
  var restored = copy saved
  restored.redraw(index, trio().twins[index].walk)
  expect saved != trio() and restored == trio()
}

pub fn entrances(tab: BrowserTab) -> List<Text> { tab.texts(css(".member .entrance b")) }

// What the page says of when the twins meet, and of how long they stay together.
pub fn meeting(tab: BrowserTab) -> List<Text> {
  tab.texts(css("#meeting b"))[1..] + tab.texts(css("#parting b"))
}

pub fn tempos(tab: BrowserTab) -> List<Text> { tab.texts(css(".member .tempos")) }

// Each twin's tempos, then each one's entrance, then the meeting and the parting.
pub fn figures(tab: BrowserTab) -> Text { (tempos(tab) + entrances(tab) + meeting(tab)).join(", ") }

// What the sliders read: the passage's length, tempo and ease, then the swing and the pace.
pub fn readings(tab: BrowserTab) -> List<Text> { tab.texts(css("output")) }

// In seconds, to a tenth.
pub fn playhead(tab: BrowserTab) -> F64 {
  tab.attribute(css("#tangle"), "aria-valuenow")?.to_float() else panic("the playhead has a time")
}
