import json
import ./fixtures { Sketch, standing_at, trio }

fn names(piece: Piece) -> Text { piece.twins.map(twin => Text(twin.name.label)).join(" ") }

test "a new twin takes the first free name, until the room is full" {
  var piece = trio()
  piece.remove_twin(1)
  for _ in 0..9 { piece.add_twin(standing_at(0, 0)) }
  expect names(piece) == "Ada Eve Bob Otto Pip Viv"
}

test "two twins always stay" {
  var piece = trio()
  for _ in 0..3 { piece.remove_twin(0) }
  expect names(piece) == "Bob Eve"
}

test "a saved piece reads back the same" (sketch: Sketch) {
  expect json.try_decode<Piece>(json.encode(sketch.piece())) == sketch.piece()
}

test "a piece that was saved before there were passages has none" {
  saved = json.encode(trio()).replace(`,"passage":{"length":0,"tempo":100,"ease":0}`, "")
  expect not saved.contains("passage")
  expect json.try_decode<Piece>(saved)?.passage == Passage { length: 0, tempo: 100, ease: 0 }
}

test "a piece that was saved before there was swing has none" {
  saved = json.encode(trio()).replace(`,"swing":0`, "")
  expect not saved.contains("swing") and json.try_decode<Piece>(saved)?.swing == 0
}

test "a saved piece that breaks a rule is refused" {
  (good, bad) = each(
    (`"bob"`, `"ada"`),
    (`"pace":120`, `"pace":0`),
    (`"x":1000`, `"x":1001`),
    (`"length":0`, `"length":49`),
    (`"tempo":100`, `"tempo":39`),
    (`"ease":0`, `"ease":9`),
    (`"swing":0`, `"swing":51`),
    (`"swing":0`, `"swing":-1`),
  )
  expect json.try_decode<Piece>(json.encode(trio()).replace(good, bad)) is none
}
