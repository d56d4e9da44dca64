import test_tabs { BrowserTab, css, open_tab }
import ../helpers {
  FakeSpeaker, Reel, Tape, entrances, expect_only_redrawn, heard_from, listen, open_trio, pitches,
  saved_piece, tempos,
}
import ../sound/speaker { Speaker }

with test_tabs, Tape = Reel {}, Speaker = FakeSpeaker {}

fn curve(tab: BrowserTab, name: Str) -> Text {
  tab.attribute(css(".member.twin-{name} polyline"), "points") else panic("no curve")
}

test "each twin's row gives its tempo, its curve and its entrance" {
  tab = open_trio()
  expect tab.texts(css(".member strong")) == ["Ada", "Bob", "Eve"]
  expect tempos(tab) == ["300 bpm", "120 bpm", "48 bpm"]
  expect entrances(tab) == ["2.10 s", "1.50 s", "0.00 s"]

  // Ada and Eve are 1.32 doublings either side of the pace, which is 14.5 either side of 18.
  expect curve(tab, "ada").starts_with("0,3.5 28.6,3.5 ")
  expect curve(tab, "eve").ends_with(" 171.4,32.5 200,32.5")
  expect tab.attribute(css(".member.twin-bob polygon"), "transform")
    == "translate(114.3 18) scale(0.6)"
}

test "changing one walk moves the entrances, and leaves the other curves alone" {
  tab = open_trio()
  before = [curve(tab, "ada"), curve(tab, "bob")]
  tab.click(css(".member.twin-eve"))
  tab.click("Stand still")
  expect entrances(tab) == ["0.60 s", "0.00 s", "0.00 s"]
  for label in [
    "Speed up", "Slow down", "Sway", "Spiral", "Quicker", "Slower", "Wander", "Reverse",
  ] {
    last_curve = curve(tab, "eve")
    tab.click(label)
    expect curve(tab, "eve") != last_curve
    expect [curve(tab, "ada"), curve(tab, "bob")] == before
  }
}

test "each button for a walk changes the chosen twin's, and nothing more" {
  tab = open_trio()
  (index, name) = each((0, "ada"), (1, "bob"), (2, "eve"))
  tab.click(css(".member.twin-{name}"))
  for label in [
    "Stand still", "Speed up", "Slow down", "Sway", "Spiral", "Quicker", "Slower", "Wander",
    "Reverse",
  ] {
    tab.click(label)
    expect_only_redrawn(tab, index)
  }
}

test "Quicker and Slower go the way that they say" {
  tab = open_trio()
  tab.click(css(".member.twin-bob"))
  (label, expected) = each(("Quicker", "132 bpm"), ("Slower", "109 bpm"))
  tab.click(label)
  expect tempos(tab)[1] == expected
}

fn click_times(tab: BrowserTab, label: Str, times: Int) {
  for _ in 0..times { tab.click(label) }
}

test "Quicker and Slower keep the shape of a walk that meets a wall" {
  others: List<Text> = ["56–203 bpm", "76–182 bpm", "85–184 bpm"]
  tab = open_tab("/")
  for (label, times, expected) in [
    ("Speed up", 1, "69–194 bpm"),
    ("Quicker", 3, "93–267 bpm"),
    ("Slower", 3, "69–194 bpm"),
  ] {
    for _ in 0..times {
      tab.click(label)
      expect tempos(tab)[1..] == others
    }

    expect tempos(tab)[0] == expected
  }
}

test "a press that would pass the tiny corner is refused, and isn't a step to undo" {
  tab = open_tab("/")
  tab.click("Speed up")
  click_times(tab, "Quicker", 2)
  after_two = saved_piece(tab)
  tab.click("Quicker")
  after_three = saved_piece(tab)
  expect tab.count(css(".toast")) == 0
  tab.click("Quicker")
  expect tempos(tab)[0] == "93–267 bpm" and saved_piece(tab) == after_three
  expect tab.is_visible("Ada can go no quicker.")
  tab.click("Undo")
  expect saved_piece(tab) == after_two
}

test "a twin who stands still slides along the wall to the huge corner, and no further" {
  tab = open_tab("/")
  tab.click("Stand still")
  expect tempos(tab)[0] == "116 bpm"
  click_times(tab, "Slower", 9)
  expect tempos(tab)[0] == "47 bpm" and tab.count(css(".toast")) == 0
  tab.click("Slower")
  expect tempos(tab)[0] == "47 bpm" and tab.is_visible("Ada can go no slower.")
  click_times(tab, "Quicker", 9)
  expect tempos(tab)[0] == "116 bpm"
}

test "a refused press leaves the pass playing" {
  tab = open_trio()
  (name, label, refusal) =
    each(("ada", "Quicker", "Ada can go no quicker."), ("eve", "Slower", "Eve can go no slower."))
  tab.click(css(".member.twin-{name}"))
  tab.click("Play")
  listen(1s)
  tab.click(label)
  expect tab.is_visible(refusal) and tab.is_disabled("Undo")
  listen(3s)
  expect pitches(:eve) == [48, 50, 52, 55, 57]
}

test "there are from two to six twins, and a new one is chosen" {
  tab = open_trio()
  for _ in 0..3 { tab.click("Add a twin") }
  expect tab.is_disabled("Add a twin")
  for name in ["Viv", "Ada", "Bob", "Eve"] { tab.click("Remove {name}") }
  expect tab.texts(css(".member strong")) == ["Otto", "Pip"]
  expect tab.is_disabled("Remove Otto")
}

test "a new voice is heard without beginning the pass again" {
  tab = open_trio()
  tab.click("Play")
  listen(1s)
  tab.type("Instrument", "Flute")
  tab.type("Octave", "Low")
  listen(4s)
  expect pitches(:ada) == [48, 50, 52, 55, 57] and pitches(:eve) == pitches(:ada)
  expect heard_from(:ada).all(it => it.tone.instrument == :flute)
}

test "a new walk begins a new pass, so that no twin jumps into the middle of the melody" {
  tab = open_trio()
  tab.click("Play")
  listen(1s)
  tab.click(css(".member.twin-eve"))
  tab.click("Stand still")
  listen(3s)
  expect pitches(:eve) == [48, 50, 48, 50, 52, 55, 57]
  expect pitches(:bob) == [60, 62, 64, 67, 69]
}
