// Two channels of sound as a 16-bit WAV file.

pub const sample_rate = 44_100

const uncompressed: u16 = 1
const channel_count: u16 = 2
const bits_per_sample: u16 = 16
const bytes_per_frame = 4

pub fn encode(left: [F32], right: [F32]) -> List<u8> {
  require left.size == right.size

  data_size = left.size * bytes_per_frame
  var file = List<u8>()
  file.extend("RIFF")
  file.put_le32(u32(36 + data_size))  // The rest of the header is 36 bytes.
  file.extend("WAVEfmt ")
  file.put_le32(16)  // The six fields below take 16 bytes.
  file.put_le16(uncompressed)
  file.put_le16(channel_count)
  file.put_le32(sample_rate)
  file.put_le32(sample_rate * bytes_per_frame)
  file.put_le16(bytes_per_frame)
  file.put_le16(bits_per_sample)
  file.extend("data")
  file.put_le32(u32(data_size))
  for i in 0..left.size {
    file.put_le16(quantize(left[i]))
    file.put_le16(quantize(right[i]))
  }

  file
}

fn quantize(sample: F32) -> u16 {
  u16.wrap((F64(sample) * 32_767.0).round().to_int_clamped(-32_767, 32_767))
}

expect encode([1.0, 0.0], [-2.0, 0.5])[40..] == [8, 0, 0, 0, 0xFF, 0x7F, 0x01, 0x80, 0, 0, 0, 0x40]

test "the header says that it's 16-bit stereo, at 44,100 frames a second" {
  file = encode([0.0], [0.0])
  expect file[..4] == "RIFF" and file[8..16] == "WAVEfmt " and file[36..40] == "data"
  expect [4, 16, 24, 28].map(at => file.le32(at)) == [40, 16, 44_100, 176_400]
  expect [20, 22, 32, 34].map(at => file.le16(at)) == [1, 2, 4, 16]
}
