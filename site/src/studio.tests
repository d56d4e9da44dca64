import json
import test_tabs { css, open_blank_tab, open_tab }
import ./helpers { FakeSpeaker, Reel, Tape, open_trio, tempos }
import ./rules/fixtures { trio }
import ./sound/speaker { Speaker }

with test_tabs, Tape = Reel {}, Speaker = FakeSpeaker {}

test "a change that changes nothing isn't a step to undo" {
  tab = open_trio()
  tab.click("Stand still")
  tab.click("Stand still")
  tab.type("Pace", "60")
  tab.press("ctrl+z")
  expect tempos(tab)[0] == "120 bpm" and tab.value("Pace") == "120"
  tab.click("Undo")
  expect tempos(tab)[0] == "300 bpm" and tab.is_disabled("Undo")
  tab.click("Redo")
  tab.press("ctrl+shift+z")
  expect tab.is_disabled("Redo")
  tab.reload()
  expect tempos(tab)[0] == "60 bpm"
}

test "a whole drag is one step, and Undo in the middle of one only gives it up" {
  tab = open_trio()
  tab.click("Stand still")
  tab.point_at(css("#room"), 300.0, 300.0)
  tab.pointer_down()
  tab.point_at(css("#room"), 400.0, 450.0)
  tab.point_at(css("#room"), 600.0, 450.0)
  is_interrupted = each(false, true)
  if is_interrupted { tab.press("ctrl+z") }
  tab.pointer_up()
  if not is_interrupted { tab.press("ctrl+z") }
  expect tempos(tab)[0] == "120 bpm"
}

test "another tab's change shows here, and can't be undone from here" {
  tab = open_trio()
  tab.click(css(".member.twin-eve"))
  tab.click("Stand still")
  other = open_tab("/")
  other.click(css(".member.twin-eve"))
  other.click("Remove Eve")
  expect tempos(tab) == ["300 bpm", "120 bpm"] and tab.is_disabled("Undo")
}

test "the page still works when nothing can be saved" {
  tab = open_trio()
  tab.set_storage_full(true)
  tab.click("Stand still")
  expect tempos(tab)[0] == "120 bpm"
}

test "a piece that an earlier version of the page saved is carried on with" {
  tab = open_blank_tab()
  tab.store(:local, "piece", json.encode(trio()))
  tab.visit("/")
  expect tempos(tab) == ["300 bpm", "120 bpm", "48 bpm"]
  tab.click("Stand still")
  tab.reload()
  expect tempos(tab) == ["120 bpm", "120 bpm", "48 bpm"]
}

test "a damaged save gives the first example" {
  tab = open_trio()
  tab.store(:unsent, "piece", `{"twins":[]}`)
  tab.reload()
  expect tempos(tab).size == 4
}

test "a save that can't be read is owned up to" {
  tab = open_tab("/")
  expect tab.count(css(".toast")) == 0
  tab.store(each(:local, :unsent), "piece", `{"twins":[]}`)
  tab.reload()
  expect tab.has_text(css(".toast"), "Your saved piece couldn't be read")

  // Once there's a new piece, the old one isn't mentioned again.
  tab.click("Sway")
  tab.reload()
  expect tab.count(css(".toast")) == 0
}

test "the page asks before an example replaces your own work, but not another example" {
  tab = open_trio()
  for (answer, twin_count) in [("Cancel", 3), ("Replace", 6)] {
    tab.click("Pieces")
    tab.click("Rain on the skylight")
    tab.click(answer)
    expect tempos(tab).size == twin_count
  }

  tab.click("Pieces")
  tab.click("Empty room")
  expect tempos(tab).size == 2 and tab.count(css(".note")) == 1
}

test "the question gives both ways that a replaced piece is lost for good" {
  tab = open_trio()
  other = open_tab("/")
  tab.click("Pieces")
  tab.click("Empty room")
  expect tab.has_text(css("dialog"), "until you leave this page or make a change in another tab")
  tab.click("Replace")
  expect tab.is_enabled("Undo")
  if each(false, true) { tab.reload() } else { other.click("Sway") }
  expect tab.is_disabled("Undo")
}
