import test_tabs { css, open_blank_tab, open_tab }

with test_tabs

test "the page opens on four twins, each with a walk and a star" {
  tab = open_tab("/")
  expect tab.count(css(".walker")) == 4
  expect tab.count(css(".trail .star")) == 4
}

test "the page fits a phone, and a tap writes a note" {
  tab = open_blank_tab()
  tab.add_touch_screen()
  tab.resize(360, 1800)
  tab.visit("/")
  expect not tab.overflows_horizontally(css("html"))
  tab.scroll_by(css(".scroller"), -1000.0, 0.0)
  tab.finger_down(css("#grid"), 5.0, 5.0)
  tab.finger_up()
  expect tab.texts(css(".note"))[0] == "1: G5"

  // A swipe scrolls the melody, and leaves it as it was.
  notes = tab.texts(css(".note"))
  tab.finger_down(css("#grid"), 250.0, 5.0)
  tab.finger_move(css("#grid"), 50.0, 5.0)
  tab.finger_up()
  expect tab.texts(css(".note")) == notes
}

test "clicking about at random, with the real speaker, never panics" {
  set_time_limit(120s)
  open_tab("/").run_random_steps(40)
}
