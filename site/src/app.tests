import test_tabs { css, open_blank_tab, open_tab }
import ./helpers { entrances, open_example, point_at_cell, tempos }

with test_tabs

test "the page opens on four twins, each with a walk and a star" {
  tab = open_tab("/")
  expect tab.count(css(".walker")) == 4
  expect tab.count(css(".trail .star")) == 4
}

test "the README's first piece comes out as it says" {
  set_time_limit(120s)
  tab = open_tab("/")
  open_example(tab, "Empty room")
  for (step, degree) in [(1, 3), (3, 4), (5, 5), (7, 6)] {
    point_at_cell(tab, step, degree, 16)
    tab.pointer_down()
    tab.pointer_up()
  }

  expect tab.texts(css(".note")) == ["1: C4", "3: D4", "5: E4", "7: G4", "9: C5"]
  expect entrances(tab) == ["0.00 s", "0.68 s"]
  expect tab.texts(css("#meeting")) == ["They meet on note 5 at 2.86 s."]
  tab.click(css(".member.twin-bob"))
  tab.click("Slow down")
  expect tempos(tab) == ["67–180 bpm", "67–180 bpm"] and entrances(tab) == ["0.00 s", "1.16 s"]
  expect tab.texts(css("#meeting")) == ["They meet on note 5 at 2.86 s."]
}

test "the page fits a phone, and a tap writes a note" {
  tab = open_blank_tab()
  tab.add_touch_screen()
  tab.resize(360, 1800)
  tab.visit("/")
  expect not tab.overflows_horizontally(css("html"))
  tab.scroll_by(css(".scroller"), -1000.0, 0.0)
  tab.finger_down(css("#grid"), 5.0, 5.0)
  tab.finger_up()
  expect tab.texts(css(".note"))[0] == "1: G5"

  // A swipe scrolls the melody, and leaves it as it was.
  notes = tab.texts(css(".note"))
  tab.finger_down(css("#grid"), 250.0, 5.0)
  tab.finger_move(css("#grid"), 50.0, 5.0)
  tab.finger_up()
  expect tab.texts(css(".note")) == notes
}

test "clicking about at random, with the real speaker, never panics" {
  set_time_limit(120s)
  open_tab("/").run_random_steps(40)
}
