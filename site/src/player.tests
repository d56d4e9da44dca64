import test_tabs { css, open_tab, wait }
import ./helpers {
  FakeSpeaker, Reel, Sounding, Tape, entrances, heard_from, listen, milliseconds, open_example,
  open_piece, open_trio, pitches, playhead, tempos,
}
import ./rules/examples { Example }
import ./rules/fixtures { crossing, crossing_with_eve, swung, trio }
import ./rules/passage { Passage }
import ./rules/time { second }
import ./rules/twin { Name }

with test_tabs, Tape = Reel {}, Speaker = FakeSpeaker {}

const tune: List<Int> = [60, 62, 64, 67, 69]

fn expect_each_twin_played(notes: List<Int>) {
  expect pitches(:ada) == notes.map(pitch => pitch + 12)
  expect pitches(:bob) == notes
  expect pitches(:eve) == notes.map(pitch => pitch - 12)
}

test "each twin plays every note once, and the marked ones sound together" {
  tab = open_trio()
  tab.click("Repeat")
  tab.click("Play")
  listen(15s)
  expect_each_twin_played(tune)
  expect milliseconds(:ada) == [2100, 2200, 2400, 2500, 2700]
  expect milliseconds(:bob) == [1500, 1750, 2250, 2500, 3000]
  expect milliseconds(:eve) == [0, 625, 1875, 2500, 3750]
  expect Set.of(Tape.heard().filter(it => it.tone.is_marked).map(it => it.time)).size == 1
  expect tab.is_visible("Play")
}

test "the piece repeats, even in a hidden tab" {
  tab = open_trio()
  tab.click("Play")
  if each(false, true) { tab.hide() }
  listen(12s)
  expect_each_twin_played(tune + tune)
}

// The pass lasts 5.04 s. One long `listen` would move the clock too coarsely to time the rests.
test "a pass is followed by a rest of 1.5 s, and with Repeat off the player then stops" {
  set_time_limit(120s)
  tab = open_tab("/")
  tab.set_frame_rate(20)
  open_example(tab, "Empty room")
  tab.click("Play")
  for _ in 0..340 { listen(50ms) }
  times = milliseconds(:ada)
  expect times.size == 3 and (times[1] - 6600).abs() <= 150
  expect (times[2] - times[1] - 6600).abs() <= 150
  tab.click("Repeat")
  listen(2s)
  expect tab.is_visible("Pause") and playhead(tab) == 5.0
  listen(2s)
  expect tab.is_visible("Play") and playhead(tab) == 0.0 and pitches(:ada).size == 3
}

test "a new scale, and undoing it, change the notes without beginning the pass again" {
  set_time_limit(120s)
  tab = open_tab("/")
  tab.set_frame_rate(20)
  tab.click("Play")
  listen(3s)
  expect tab.texts(css(".note.marked")) == ["33: E5"]
  tab.type("Scale", "Minor")
  listen(1s)
  expect tab.texts(css(".note.marked")) == ["33: C5"] and playhead(tab).is_near(4.0, 0.15)
  expect entrances(tab) == ["7.95 s", "0.00 s", "3.73 s", "5.97 s"]
  tab.click("Undo")
  listen(1s)
  expect tab.texts(css(".note.marked")) == ["33: E5"] and playhead(tab).is_near(5.0, 0.15)
}

test "a hidden tab that wakes only once a second keeps the rhythm" {
  tab = open_trio()
  tab.click("Play")
  tab.hide()
  listen(100ms)
  for _ in 0..5 { wait(1s) }

  expect milliseconds(:eve) == [0, 625, 1875, 2500, 3750]
}

test "a hidden tab soon plays the instrument that another has chosen, and loses no note" {
  set_time_limit(120s)
  (tab, other) = (open_tab("/"), open_tab("/"))
  other.click(css(".member.twin-bob"))
  tab.click("Repeat")
  tab.click("Play")
  began = Clock.monotonic_micros()
  tab.hide()
  listen(1s)
  other.type("Instrument", "Flute")
  listen(20s)

  piece = Example.eye_to_eye.piece()
  written = piece.melody.steps.filter_map(note => note)
  expect pitches(:bob) == written.map(degree => piece.scale.pitch(degree))
  expect heard_from(:bob)[0].tone.instrument == :marimba
  expect heard_from(:bob).all(it => it.time < began + 4 * second or it.tone.instrument == :flute)
}

// Eve's sixth and seventh steps begin at 3.125 and 3.75 seconds. The edit is made in another tab,
// as a hidden one gets no keys.
test "a note that's written, changed or erased is heard two seconds on, hidden or not" {
  tab = open_trio()
  other = open_tab("/")
  (step, key, ending) = each((5, "up", [55, 57]), (6, "up", [59]), (6, "delete", []))
  for _ in 0..step { other.press_in(css("#grid"), "right") }
  tab.click("Play")
  if each(false, true) { tab.hide() }
  listen(1100ms)
  other.press(key)
  listen(4s)
  expect pitches(:eve) == [48, 50, 52, 55] + ending
}

// A second in, Eve has passed the second step, and Bob hasn't entered.
test "a twin who has passed an edited step takes up the change on the next pass" {
  tab = open_trio()
  tab.press_in(css("#grid"), "right")
  tab.click("Play")
  listen(1s)
  tab.press_in(css("#grid"), "delete")
  listen(11s)
  shortened: List<Int> = [60, 64, 67, 69]
  expect pitches(:bob) == shortened + shortened
  expect pitches(:eve) == (tune + shortened).map(pitch => pitch - 12)
}

test "giving up a half-drawn walk begins the pass again" {
  tab = open_trio()
  tab.click("Play")
  listen(1s)
  for key in ["enter", "right", "escape"] { tab.press_in(css(".keys"), key) }
  listen(4s)
  expect pitches(:eve) == [48, 50, 48, 50, 52, 55, 57]
}

test "pausing over and over loses and doubles nothing" {
  tab = open_trio()
  for _ in 0..12 {
    tab.click("Play")
    listen(450ms)
    tab.click("Pause")
    so_far = Tape.heard().size
    listen(1s)
    expect Tape.heard().size == so_far
  }

  expect_each_twin_played(tune)
}

test "rewinding begins a new pass" {
  tab = open_trio()
  tab.click("Play")
  listen(1700ms)
  tab.click("Rewind")
  listen(5s)
  expect pitches(:bob) == [60] + tune
}

// The player wakes every 50 ms, and the click may come anywhere between two wakings.
test "after Rewind, the first note sounds within a tenth of a second" {
  tab = open_trio()
  tab.click("Play")
  listen(1s)
  wait(each(1ms, 25ms, 49ms))
  tab.click("Rewind")
  clicked = Clock.monotonic_micros()
  for _ in 0..11 { wait(10ms) }

  expect pitches(:eve) == [48, 50, 48]
  expect heard_from(:eve)[2].time <= clicked + second / 10
}

test "a browser with no sound says so" {
  tab = open_trio()
  Speaker.wake.answer_next(false)
  tab.click("Play")
  expect tab.is_visible("This browser can't make sound.") and tab.is_visible("Play")
}

test "a page that keeps stalling still plays every note, and the twins still meet" {
  tab = open_trio()
  tab.click("Repeat")
  tab.click("Play")
  for _ in 0..20 { wait(2s) }

  expect_each_twin_played(tune)
  expect Set.of(Tape.heard().filter(it => it.tone.is_marked).map(it => it.time)).size == 1
}

test "with slow headphones, the picture waits for the sound"
    with Speaker = FakeSpeaker { latency: 500_000 } {
  tab = open_trio()
  tab.click("Play")
  listen(2950ms)
  expect tab.count(css(".spotlight")) == 0
  listen(250ms)
  expect tab.count(css(".spotlight")) == 3
}

test "hiding, stalling, a new voice and a pause, all near the meeting, lose no note" {
  set_time_limit(120s)
  tab = open_trio()
  tab.click("Repeat")
  tab.click("Play")
  listen(each(1500ms, 2000ms, 2090ms))
  tab.hide()
  listen(50ms)
  tab.show()
  wait(360ms)
  tab.type("Instrument", "Flute")
  listen(50ms)
  tab.click("Pause")
  tab.click("Play")
  listen(5s)
  expect_each_twin_played(tune)
  expect Set.of(Tape.heard().filter(it => it.tone.is_marked).map(it => it.time)).size == 1
}

test "undoing a new walk begins the pass again" {
  tab = open_trio()
  tab.click(css(".member.twin-eve"))
  tab.click("Stand still")
  tab.click("Play")
  listen(400ms)
  tab.click("Undo")
  listen(5s)
  expect pitches(:bob) == [60, 62] + tune
}

test "a note that the browser holds back sounds once it may, unless Play has been pressed" {
  tab = open_trio()
  for _ in 0..3 { Speaker.is_awake.answer_next(false) }
  tab.press_in(css("#grid"), "up")
  is_played = each(false, true)
  if is_played { tab.click("Play") }
  listen(500ms)
  expect pitches(:ada) == if is_played { [] } else { [74] }
}

// Each tone takes this speaker 10 ms to build, and one that isn't ready in time begins late.
shared data SlowSpeaker { time_spent: Micros = 0 }

SlowSpeaker is Speaker {
  fn wake(self) -> Bool { true }
  fn is_awake(self) -> Bool { true }
  fn now(self) -> Micros { Clock.monotonic_micros() + @time_spent }
  fn delay(self) -> Micros { 0 }
  fn hush(self) { Tape.drop_unheard() }

  fn play(edit self, tone: Tone, time: Micros) {
    @time_spent += 10_000
    Tape.add(Sounding { time: max(time, Clock.monotonic_micros() + @time_spent), tone })
  }
}

test "on a slow phone, twins who meet on the first note still begin it together"
    with Speaker = SlowSpeaker {} {
  tab = open_trio()
  tab.click("Meet on note 1")
  tab.click("Play")
  listen(500ms)
  meetings = Tape.heard().filter(it => it.tone.is_marked).map(it => it.time)
  expect meetings == List.filled(3, meetings[0])
}

test "a passage's setting begins the pass again only if it changes the timing" {
  set_time_limit(120s)
  tab = open_piece(crossing(0, 100, 0))
  tab.click("Play")
  listen(1s)
  tab.type("Ease", "3")
  listen(1s)
  with_no_passage = Score(Example.crossing.piece()).parts[0].steps.map(step => step.start / 1000)
  expect milliseconds(:ada) == with_no_passage[..5]
  opening = pitches(:ada)
  tab.type("Length", "8")
  listen(2s)
  expect pitches(:ada) == opening + opening
}

// The star is on the last step, so a passage moves no note, and only shortens Eve's last.
test "a passage that changes only the last step's length begins the pass again" {
  var piece = trio()
  piece.melody.write(7, 3)
  piece.melody.move_mark(7)
  tab = open_piece(piece)
  tab.click("Play")
  listen(1s)
  tab.click("Longer passage")
  listen(1s)
  expect pitches(:eve) == [48, 50, 48, 50]

  // There's no room for a second step, so that changes nothing.
  tab.click("Longer passage")
  listen(1200ms)
  expect pitches(:eve) == [48, 50, 48, 50, 52]
}

test "a walk that's drawn under a passage with no step outside it only holds the pass up" {
  var piece = trio()
  piece.melody.move_mark(0)
  piece.passage = Passage { length: 8, tempo: 50 }
  tab = open_piece(piece)
  tab.click("Play")
  listen(600ms)
  for key in ["enter", "right"] { tab.press_in(css(".keys"), key) }
  listen(3s)
  expect pitches(:bob) == tune[..2]
  tab.press(each("escape", "tab"))
  listen(3s)
  expect pitches(:bob) == tune
}

test "the passage's six notes sound together in all three voices" {
  set_time_limit(120s)
  tab = open_piece(crossing_with_eve())
  tab.set_frame_rate(2)
  tab.click("Play")
  listen(12s)
  times = heard_from(:ada)[24..30].map(it => it.time)
  expect times.map(time => (time - times[0]) / 1000) == [0, 909, 1818, 2272, 2727, 3181]
  for name in [Name.bob, Name.eve] { expect heard_from(name)[24..30].map(it => it.time) == times }
}

test "in a passage that fills the melody, each twin plays all 45 notes once" {
  set_time_limit(120s)
  (pace, tempo, lasting) = each((50, 40, 76s), (180, 250, 7s))
  var piece = crossing(48, tempo, 8)
  piece.pace = pace
  piece.melody.move_mark(0)
  tab = open_piece(piece)
  tab.click("Repeat")
  tab.click("Play")
  tab.hide()
  listen(lasting)
  written = piece.melody.steps.filter_map(note => note.map(degree => piece.scale.pitch(degree)))
  expect written.size == 45 and pitches(:ada) == written.map(pitch => pitch + 12)
  expect pitches(:bob) == written.map(pitch => pitch - 12)
  expect milliseconds(:ada) == milliseconds(:bob)
}

// The pauses come every quarter of a second, so some fall between a step and its swung note.
test "pausing a swung pass loses and doubles nothing" {
  set_time_limit(120s)
  tab = open_piece(swung(trio(), 50))
  for _ in 0..18 {
    tab.click("Play")
    listen(300ms)
    tab.click("Pause")
    listen(100ms)
  }

  expect_each_twin_played(tune)
}

// The star is three and a half steps in, which takes Ada 0.35 s, Bob 0.875 and Eve 2.1875.
test "a marked note on an off-beat is heard together" {
  tab = open_piece(swung(trio(), 50))
  tab.click("Meet on note 3")
  tab.click("Hear them meet")
  listen(5s)
  expect milliseconds(:ada) == [1837, 1987, 2187, 2237, 2437]
  expect milliseconds(:bob) == [1312, 1687, 2187, 2312, 2812]
  expect milliseconds(:eve) == [0, 937, 2187, 2500, 3750]
  expect Set.of(Tape.heard().filter(it => it.tone.is_marked).map(it => it.time)).size == 1
}

test "at the quickest tempo and the most swing, each twin plays all 45 notes" {
  set_time_limit(120s)
  var piece = swung(crossing(48, 250, 0), 50)
  piece.pace = 180
  piece.melody.move_mark(0)
  tab = open_piece(piece)
  tab.click("Play")
  listen(4s)
  expect tempos(tab) == ["450 bpm", "450 bpm"] and pitches(:ada).size == 45
  expect milliseconds(:ada)[..4] == [0, 99, 133, 233] and milliseconds(:ada) == milliseconds(:bob)
}
