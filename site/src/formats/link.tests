import ../rules/fixtures { Sketch, trio }

fn bytes_of(piece: Piece) -> List<u8> {
  codec.from_base64_exact(encode(piece), codec.base64_url_safe) else panic("it's base64")
}

test "a link gives back its piece" (sketch: Sketch, scale: Scale, instrument: Instrument) {
  var piece = sketch.piece()
  piece.scale = scale
  piece.set_instrument(0, instrument)
  expect decode(encode(piece)) == piece
}

test "a link that's cut short anywhere is refused" {
  code = encode(trio())
  for size in 0..code.size { expect decode(code.first_bytes(size)) is none }
}

test "a link with a note that's off the top of the grid is refused" {
  var bytes = bytes_of(trio())
  bytes[2 * header_size + 1] = u8(melody.degree_count)
  expect decode(codec.base64_url(bytes)) is none
}

test "a link with a wrong byte is refused, unless it's the very link of another piece" (byte: u8) {
  whole = bytes_of(trio())
  for at in 0..whole.size {
    var bytes = copy whole
    bytes[at] = byte
    code = codec.base64_url(bytes)
    if decode(code) is some(piece) { expect encode(piece) == code }
  }
}

test "links name these by position, so a new one has to go at the end" {
  expect Scale.all[..5] == [:pentatonic, :major, :minor, :lydian, :hirajoshi]
  expect Instrument.all[..5] == [:marimba, :music_box, :harp, :flute, :reed]
  expect Register.all[..3] == [:low, :middle, :high]
}
