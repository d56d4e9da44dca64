import ../rules/examples { Example }
import ../rules/fixtures { Sketch, link_before_swing, trio }
import ../rules/score { Score }
import ../rules/tones

fn bytes_of(piece: Piece) -> List<u8> {
  codec.from_base64_exact(encode(piece), codec.base64_url_safe) else panic("it's base64")
}

test "a link gives back its piece" (sketch: Sketch, scale: Scale, instrument: Instrument) {
  var piece = sketch.piece()
  piece.scale = scale
  piece.set_instrument(0, instrument)
  expect decode(encode(piece)) == piece
}

test "a link that's cut short anywhere is refused" {
  code = encode(trio())
  for size in 0..code.size { expect decode(code.first_bytes(size)) is none }
}

test "a link with a note that's off the top of the grid is refused" {
  var bytes = bytes_of(trio())
  bytes[2 * header_size + 1] = u8(melody.degree_count)
  expect decode(codec.base64_url(bytes)) is none
}

// The trio's link, with these numbers for its passage and its swing.
fn with_settings(length: u16, tempo: u16, ease: u16, swing: u16 = 0) -> Text {
  var bytes = bytes_of(trio())
  bytes.truncate(bytes.size - 8)
  for number in [length, tempo, ease, swing] { bytes.put_be16(number) }

  codec.base64_url(bytes)
}

test "a link may have any setting that's in range, and no other" {
  expect decode(with_settings(0, 40, 0))?.passage == Passage { length: 0, tempo: 40, ease: 0 }
  expect decode(with_settings(48, 250, 8))?.passage == Passage { length: 48, tempo: 250, ease: 8 }
  for length in [0, 48] {
    expect decode(with_settings(u16(length), 39, 0)) is none
    expect decode(with_settings(u16(length), 251, 0)) is none
    expect decode(with_settings(u16(length), 100, 9)) is none
  }

  expect decode(with_settings(49, 100, 0)) is none
}

test "a link may have a swing of up to 50, and no more" {
  expect decode(with_settings(0, 100, 0, swing: 50))?.swing == 50
  expect decode(with_settings(0, 100, 0, swing: each(51, 256, 65_535))) is none
}

test "a link with a wrong byte is refused, unless it's the very link of another piece" (byte: u8) {
  whole = bytes_of(trio())
  for at in 0..whole.size {
    var bytes = copy whole
    bytes[at] = byte
    code = codec.base64_url(bytes)
    if decode(code) is some(piece) { expect encode(piece) == code }
  }
}

test "links name these by position, so a new one has to go at the end" {
  expect Scale.all[..5] == [:pentatonic, :major, :minor, :lydian, :hirajoshi]
  expect Instrument.all[..5] == [:marimba, :music_box, :harp, :flute, :reed]
  expect Register.all[..3] == [:low, :middle, :high]
}

// An earlier version of the page wrote this link, and gave it the tones below. Ada's walk runs
// into a wall and along it.
const old_link = """
  AAEAAQB4AAQACAACAAMABAD_AAUABwD_AAgA_wAAAAEAAgAAASwAEwE_ACYBUgA5AWUATAF4AF8BiwByAZ4AhQGxAJgB
  xACrAdcAvgHqANEB_QDkAhAA9wIjAQoCNgEdAkkBMAJcAUMCbwFWAoIBaQKVAXwCqAGPArsBogLOAbUC4QHIAvQB2wMH
  Ae4DGgIBAy0CFANAAicDUwI6A2YCTQN5AmADjAJzA58ChgOyApkDxQKsA9gCwAPoAtsD6AL2A-gDEQPoAywD6ANHA-gD
  YgPoA30D6AOXA-gDsgPoA80D6APoA-gAAQAAAAEDhAIrA3ICHwNfAhQDTQIIAzoB_QMoAfEDFQHmAwMB2gLwAc8C3gHD
  AssBtwK5AawCpgGgApQBlQKBAYkCbwF-AlwBcgJKAWYCNwFbAiUBTwISAUQCAAE4Ae0BLQHbASEByQEWAbYBCgGkAP4B
  kQDzAX8A5wFsANwBWgDQAUcAxQE1ALkBIgCtARAAogD9AJYA6wCLANgAfwDGAHQAswBoAKEAXQCOAFEAfABFAGkAOgBX
  AC4ARAAjADIAFwAfAAwADQAA
  """

test "an old link has no passage" {
  expect decode(old_link.replace("\n", ""))?.passage == Passage { length: 0, tempo: 100, ease: 0 }
}

test "old links have no swing, and one with a passage keeps it" {
  expect decode(old_link.replace("\n", ""))?.swing == 0
  expect decode(link_before_swing) == Example.arm_in_arm.piece()
}

test "an old link sounds as it did, to the microsecond" {
  piece = decode(old_link.replace("\n", "")) else panic("the link was refused")
  played = tones.of_all_twins(piece, Score(piece), tones.whole_pass(Score(piece)))
  expect played.map(tone => (tone.instrument, tone.pitch, tone.start, tone.length)) == [
    (:music_box, 72, 273_250, 149_500),
    (:music_box, 74, 422_750, 406_750),
    (:music_box, 76, 829_500, 271_750),
    (:music_box, 79, 1_101_250, 736_500),
    (:music_box, 81, 1_837_750, 1_065_250),
    (:marimba, 60, 0, 342_500),
    (:marimba, 62, 342_500, 544_000),
    (:marimba, 64, 886_500, 214_750),
    (:marimba, 67, 1_101_250, 340_000),
    (:marimba, 69, 1_441_250, 243_250),
  ]
}
