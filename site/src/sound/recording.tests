// These listen to the real synthesizer, by way of the recording that the page offers.
import json
import math { tau }
import test_tabs { becomes_true, open_blank_tab }
import ../rules/fixtures { standing_at, trio }
import ../rules/twin { Instrument }

with test_tabs

// The samples of the left channel, from -1 to 1.
fn download(piece: Piece) -> List<F64> {
  tab = open_blank_tab()
  tab.store(:local, "piece", json.encode(piece))
  tab.visit("/")
  tab.click("Share")
  tab.click("Download as sound")
  expect becomes_true(60s, () => tab.downloads().size == 1)
  data = tab.downloads()[0].body[44..]
  List.filled_by(data.size / 4, i => F64(i16.wrap(data.le16(4 * i) else 0)) / 32_767.0)
}

// How strong a frequency is in the 80 ms from this time in the score.
fn strength(samples: [F64], hertz: F64, time: F64) -> F64 {
  first = ((time + 0.5) * 44_100.0).to_int_clamped()
  var sines = 0.0, cosines = 0.0
  for i, sample in samples[first..first + 3528] {
    angle = tau * hertz * F64(i) / 44_100.0
    sines += sample * angle.sin()
    cosines += sample * angle.cos()
  }

  sines.hypot(cosines)
}

test "three octaves of G begin at the meeting" {
  set_time_limit(120s)
  samples = download(trio())
  expect samples.size == 374_850  // That's eight and a half seconds.
  for hertz in [196.0, 392.0, 784.0] {
    expect strength(samples, hertz, 2.51) > 5.0 * strength(samples, hertz, 2.42)
  }
}

test "six twins in unison against one wall are loud, but don't clip" {
  set_time_limit(120s)
  instrument = each(Instrument.marimba, Instrument.harp, Instrument.reed)
  var piece = trio()
  for _ in 0..3 { piece.add_twin(standing_at(0, 0)) }
  for i in 0..6 {
    piece.redraw(i, standing_at(0, 0))
    piece.set_instrument(i, instrument)
    piece.set_register(i, :middle)
  }

  peak = download(piece).map(sample => sample.abs()).max() else 0.0
  expect 0.3 < peak < 1.0
}
