import test_tabs { css, open_tab }
import ../formats/midi
import ../helpers { copied_link, entrances, open_trio, tempos }
import ../rules/fixtures { trio }

with test_tabs

test "a friend gets the piece from its link, and a reload keeps what they change" {
  friend = open_tab(copied_link(open_trio()), browser: "friend")
  expect entrances(friend) == ["2.10 s", "1.50 s", "0.00 s"]
  friend.click("Stand still")
  friend.reload()
  expect tempos(friend)[0] == "120 bpm" and friend.address() == "/"
}

test "a link doesn't replace a friend's own piece unless they agree" {
  var friend = open_tab("/", browser: "friend")
  friend.click("Add a twin")
  is_in_new_tab = each(true, false)
  if is_in_new_tab {
    friend = open_tab(copied_link(open_trio()), browser: "friend")
  } else {
    friend.visit(copied_link(open_trio()))
  }

  (answer, twin_count) = each(("Cancel", 5), ("Replace", 3))
  friend.click(answer)
  expect tempos(friend).size == twin_count
}

test "a damaged link says so, and leaves the piece alone" {
  tab = open_trio()
  tab.visit("/#AAEAAQ")
  expect tab.has_text(css(".toast"), "That link is damaged") and tempos(tab).size == 3
}

test "the MIDI download is of the piece in the room" {
  tab = open_trio()
  tab.click("Share")
  tab.click("Download as MIDI")
  expect tab.downloads().map(file => (file.name, file.body)) == [("twins.mid", midi.encode(trio()))]
}
