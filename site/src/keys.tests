// Space plays or pauses, unless the keys have brought the focus to a control that it works.
import test_tabs { css, open_tab }
import ./helpers { FakeSpeaker, Reel, Tape, entrances, listen, playhead }
import ./sound/speaker { Speaker }

with test_tabs, Tape = Reel {}, Speaker = FakeSpeaker {}

test "Space after a click plays or pauses, and doesn't press the button again" {
  set_time_limit(120s)
  tab = open_tab("/")
  tab.set_frame_rate(20)
  tab.click(css(".member.twin-eve"))
  tab.click("Remove Eve")
  tab.press("space")
  expect tab.texts(css(".member strong")) == ["Ada", "Bob", "Otto"]
  expect entrances(tab) == ["7.95 s", "0.00 s", "5.97 s"] and tab.is_visible("Pause")
  tab.press("space")
  expect tab.is_visible("Play")

  for label in ["Pieces", "Crossing", "Replace"] { tab.click(label) }
  tab.press("space")
  expect tab.is_visible("Pause") and tab.count(css("[role=menu]")) == 0

  tab.click("Hear them meet")
  listen(1s)
  tab.press("space")
  expect tab.is_visible("Play") and playhead(tab).is_near(5.7, 0.15)
}

test "a button that's reached again by the keys is pressed by Space and Enter" {
  tab = open_tab("/")
  tab.click("More swing")
  tab.press("space")
  expect tab.is_visible("Pause") and tab.value("Swing") == "1"
  for key in ["shift+tab", "tab", "space", "space", "enter"] { tab.press(key) }
  expect tab.is_visible("Pause") and tab.value("Swing") == "4"
}
