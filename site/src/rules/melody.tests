import json

fn tune(notation: Str) -> Melody { parse(notation) else panic("not a melody: {notation}") }

test "notation gives notes, rests and the mark" {
  melody = tune("0.b. *5..3")
  expect melody.steps == [0, none, 11, none, 5, none, none, 3]
  expect melody.mark == 4
  expect (melody.note_number(4), melody.note_count(), melody.bar_count()) == (3, 4, 1)
}

test "a melody needs whole bars and a marked note" {
  expect parse(each("", "*123", "*123456789", "12345678", "1*.345678", "12345678*", "*1234567z"))
    is none
}

test "the marked note can be rewritten, but not erased" {
  var melody = tune("12*3.....")
  melody.write(2, 9)
  melody.erase(2)
  melody.erase(0)
  expect melody == tune(".2*9.....")
  melody.clear()
  expect melody == tune("..*9.....")
}

test "the mark moves only to a note" {
  var melody = tune("12*3.....")
  melody.move_mark(each(-1, 3, 8))
  expect melody.mark == 2
  melody.move_mark(0)
  expect melody.mark == 0
}

test "bars come and go, apart from the one with the mark" {
  var melody = tune("1....... *2....... 3.......")
  for _ in 0..3 { melody.remove_bar() }
  expect melody == tune("1....... *2.......")
  for _ in 0..9 { melody.add_bar() }
  expect (melody.bar_count(), melody.note_count()) == (6, 2)
}

test "a saved melody whose mark is on a rest is refused" {
  saved = json.encode(tune("*1......."))
  expect json.try_decode<Melody>(saved) == tune("*1.......")
  expect json.try_decode<Melody>(saved.replace(`"mark":0`, `"mark":1`)) is none
}
