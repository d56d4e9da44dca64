// Space plays or pauses, unless the keys have brought the focus to a control that it works.
import test_tabs { BrowserTab, css, open_tab }
import ./helpers {
  FakeSpeaker, Reel, Tape, entrances, listen, open_piece, open_trio, playhead, saved_piece, tempos,
}
import ./rules/fixtures { crossing_with_eve, swung }
import ./sound/speaker { Speaker }

with test_tabs, Tape = Reel {}, Speaker = FakeSpeaker {}

test "Space plays and pauses, unless it's pressing a button" {
  tab = open_trio()
  tab.press("space")
  tab.press_in("Stand still", "space")
  expect tab.is_visible("Pause") and tempos(tab)[0] == "120 bpm"
  tab.press_in(css("#grid"), "space")
  expect tab.is_visible("Play")
}

test "Space after a click plays or pauses, and doesn't press the button again" {
  set_time_limit(120s)
  tab = open_tab("/")
  tab.set_frame_rate(20)
  tab.click(css(".member.twin-eve"))
  tab.click("Remove Eve")
  tab.press("space")
  expect tab.texts(css(".member strong")) == ["Ada", "Bob", "Otto"]
  expect entrances(tab) == ["7.95 s", "0.00 s", "5.97 s"] and tab.is_visible("Pause")
  tab.press("space")
  expect tab.is_visible("Play")

  for label in ["Pieces", "Crossing", "Replace"] { tab.click(label) }
  tab.press("space")
  expect tab.is_visible("Pause") and tab.count(css("[role=menu]")) == 0

  tab.click("Hear them meet")
  listen(1s)
  tab.press("space")
  expect tab.is_visible("Play") and playhead(tab).is_near(5.7, 0.15)
}

test "a button that's reached again by the keys is pressed by Space and Enter" {
  tab = open_tab("/")
  tab.click("More swing")
  tab.press("space")
  expect tab.is_visible("Pause") and tab.value("Swing") == "1"
  for key in ["shift+tab", "tab", "space", "space", "enter"] { tab.press(key) }
  expect tab.is_visible("Pause") and tab.value("Swing") == "4"
}

fn is_there(tab: BrowserTab, selector: Str) -> Bool { tab.count(css(selector)) > 0 }

// Tabs to every control in turn, from Play to the last slider. With this piece, few are disabled.
fn visit_each_control(visit: fn(BrowserTab)) {
  tab = open_piece(swung(crossing_with_eve(), 20))
  for _ in 0..100 {
    tab.press("tab")
    if tab.is_focused("Pace") { return }
    if is_there(tab, ":is(button, input, select):focus") { visit(tab) }
  }

  panic("Tab never reached the pace")
}

fn without_play_button(screen: Str) -> Text { screen.replace("[Pause]", "[Play]") }

test "whatever was pressed or chosen by mouse or finger, Space then only plays or pauses" {
  set_time_limit(5m)
  (by_finger, stray_key) = each((false, "escape"), (false, "ctrl+z"), (true, "shift"))
  visit_each_control(tab => {
    is_select = is_there(tab, "select:focus")
    for selector in [":focus", "[role=menuitem]:last-of-type", "dialog button:last-of-type"] {
      if not is_there(tab, selector) { continue }
      if by_finger { tab.tap(css(selector)) } else { tab.click(css(selector)) }
    }

    if is_select { tab.press("escape") }
    tab.press(stray_key)
    for _ in 0..2 {
      (was_playing, piece, shown) = (tab.is_visible("Pause"), saved_piece(tab), tab.screen())
      tab.press("space")
      expect tab.is_visible("Pause") != was_playing and saved_piece(tab) == piece
      expect without_play_button(tab.screen()) == without_play_button(shown)
    }
  })
}

test "Space presses a button that Tab has reached, even out of a menu that a click opened" {
  tab = open_tab("/")
  tab.click("Pieces")
  tab.press("tab")
  expect tab.is_focused("Share")
  tab.press("space")
  expect tab.is_visible("Copy a link") and tab.is_visible("Play")
}

test "a menu and a question that clicks opened keep their keys" {
  tab = open_tab("/")
  for label in ["Sway", "Pieces"] { tab.click(label) }
  for key in ["down", "down", "space"] { tab.press(key) }
  expect tab.is_visible("Replace your piece?")
  for key in ["tab", "space"] { tab.press(key) }
  expect entrances(tab) == ["0.00 s", "3.65 s"] and tab.is_visible("Play")

  // The focus has gone back to Pieces, which the keys never reached.
  tab.press("space")
  expect tab.is_visible("Pause") and not is_there(tab, "[role=menu]")
}
