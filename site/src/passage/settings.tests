import test_tabs { BrowserTab, css, open_tab }
import ../helpers {
  FakeSpeaker, Reel, Tape, copied_link, entrances, figures, meeting, open_example, open_piece,
  open_trio, saved_piece, tempos,
}
import ../rules/fixtures { crossing }
import ../sound/speaker { Speaker }

with test_tabs, Tape = Reel {}, Speaker = FakeSpeaker {}

fn set_all(tab: BrowserTab, length: Int, tempo: Int, ease: Int) {
  tab.type("Length", "{length}")
  tab.type("Tempo", "{tempo}")
  tab.type("Ease", "{ease}")
}

fn shown_settings(tab: BrowserTab) -> List<Text> { tab.texts(css(".setting output")) }

// These are the figures of "Crossing".
const no_passage = "69–251 bpm, 69–251 bpm, 0.00 s, 3.65 s, 7.66 s"
const slow_passage = "66–251 bpm, 66–251 bpm, 0.00 s, 3.63 s, 7.94 s, 11.58 s"

// "Crossing", held together for 8 eighths at half the pace, with an ease of 3.
fn open_slow_passage() -> BrowserTab { open_piece(crossing(8, 50, 3)) }

test "the settings change the figures, and the page says until when" {
  tab = open_tab("/")
  open_example(tab, "Crossing")
  expect shown_settings(tab) == ["0 eighths", "100%, 132 bpm", "0 eighths"]
  expect figures(tab) == no_passage and tab.is_visible("Give it a length to keep them together.")
  set_all(tab, 8, 100, 0)
  expect figures(tab) == "{no_passage}, 9.48 s"
  set_all(tab, 8, 50, 3)
  expect shown_settings(tab) == ["8 eighths", "50%, 66 bpm", "3 eighths"]
  expect figures(tab) == slow_passage
  expect tab.texts(css("#parting")) == ["They stay together until 11.58 s."]
  expect saved_piece(tab) == crossing(8, 50, 3)
}

test "a new walk leaves the other twin's steps alone, and is one step of Undo" {
  tab = open_slow_passage()
  tab.click("Stand still")
  expect figures(tab) == "66–132 bpm, 66–251 bpm, 0.00 s, 1.43 s, 5.74 s, 9.37 s"
  expect saved_piece(tab).tempo_curve(1) == crossing(8, 50, 3).tempo_curve(1)
  tab.click("Undo")
  expect figures(tab) == slow_passage
}

test "Quicker moves the drawn walk and not the line, and a length of 0 leaves no trace" {
  tab = open_slow_passage()
  tab.click("Quicker")
  expect figures(tab) == "66–280 bpm, 66–251 bpm, 0.00 s, 2.94 s, 7.25 s, 10.89 s"
  expect shown_settings(tab)[1] == "50%, 66 bpm"
  tab.type("Length", "0")
  expect tempos(tab)[0].ends_with("–280 bpm")  // That's the quickest step of Ada's own walk.
  tab.click("Slower")
  expect figures(tab) == no_passage
}

// Steps 26 and 28 are rests, so note 43 is on step 45.
test "the passage moves with the star, and what's left out comes back" {
  tab = open_slow_passage()
  tab.click("Meet on note 43")
  expect entrances(tab) + meeting(tab) == ["0.00 s", "1.40 s", "11.54 s", "13.36 s"]
  expect tab.value("Length") == "8" and shown_settings(tab)[0] == "8 eighths"
  tab.click("Meet on note 25")
  expect figures(tab) == slow_passage
  tab.click("Meet on note 2")
  expect entrances(tab) + meeting(tab) == ["0.00 s", "0.13 s", "0.45 s", "4.09 s"]
}

test "no edit to the melody changes a setting, and a new bar gives the passage room" {
  tab = open_piece(crossing(20, 50, 3))
  for (label, steps_together) in [
    ("Remove a bar", 16.0), ("Remove a bar", 8.0), ("Clear", 8.0), ("Add a bar", 16.0),
    ("Add a bar", 20.0),
  ] {
    tab.click(label)
    times = meeting(tab).filter_map(time => time.cut(' ').0.to_float())
    expect (times[1] - times[0] - steps_together * 30.0 / 66.0).abs() <= 0.01
    expect saved_piece(tab).passage == Passage { length: 20, tempo: 50, ease: 3 }
  }
}

test "a new twin joins the passage, and a reload or a link gives it all again" {
  tab = open_slow_passage()
  tab.click("Add a twin")
  tab.click("Slow down")
  expect entrances(tab) + meeting(tab) == ["0.00 s", "3.63 s", "3.40 s", "7.94 s", "11.58 s"]
  before = (shown_settings(tab), figures(tab))
  friend = open_tab(copied_link(tab), browser: "friend")
  expect (shown_settings(friend), figures(friend)) == before
  tab.reload()
  expect (shown_settings(tab), figures(tab)) == before
}

test "a passage can fill the melody, at the slowest tempo or the quickest" {
  tab = open_piece(crossing(0, 100, 0))
  tab.click("Meet on note 1")
  (pace, tempo, bpm, parting) = each((50, 40, 20, "72.00 s"), (180, 250, 450, "3.20 s"))
  tab.type("Pace", "{pace}")
  set_all(tab, 48, tempo, 8)
  expect figures(tab) == "{bpm} bpm, {bpm} bpm, 0.00 s, 0.00 s, 0.00 s, {parting}"
  expect shown_settings(tab)[1] == "{tempo}%, {bpm} bpm"
}

test "the buttons move a setting by one, and stop at its ends" {
  tab = open_trio()
  (label, less, more, least, most) = each(
    ("Length", "Shorter passage", "Longer passage", 0, 48),
    ("Tempo", "Slower passage", "Quicker passage", 40, 250),
    ("Ease", "Less ease", "More ease", 0, 8),
  )
  tab.type(label, "{least + 1}")
  tab.click(less)
  expect tab.value(label) == "{least}" and tab.is_disabled(less)
  tab.type(label, "{most - 1}")
  tab.click(more)
  expect tab.value(label) == "{most}" and tab.is_disabled(more)
  tab.click("Undo")
  expect tab.value(label) == "{most - 1}"
}

test "the arrow keys move a setting by one" {
  tab = open_slow_passage()
  tab.press_in("Length", "right")
  tab.press_in("Tempo", "left")
  tab.press_in("Ease", "right")
  expect saved_piece(tab) == crossing(9, 49, 4)
}
