// These listen to the real synthesizer, by way of the recording that the page offers.
import json
import math { tau }
import test_tabs { becomes_true, open_tab }
import ../rules/fixtures { crossing, crossing_with_eve, standing_at, swung, trio }
import ../rules/twin { Instrument }

with test_tabs

type Channel = left | right

// The samples of one channel, from -1 to 1.
fn download(piece: Piece, channel: Channel = :left) -> List<F64> {
  tab = open_tab("/", browser: channel.name)
  tab.store(:unsent, "piece", json.encode(piece))
  tab.click("Share")
  tab.click("Download as sound")
  expect becomes_true(60s, () => tab.downloads().size == 1)
  data = tab.downloads()[0].body[44..]
  List.filled_by(
    data.size / 4,
    i => F64(i16.wrap(data.le16(4 * i + 2 * Int(channel)) else 0)) / 32_767.0,
  )
}

// How strong a frequency is in the 80 ms from this time in the score.
fn strength(samples: [F64], hertz: F64, time: F64) -> F64 {
  first = ((time + 0.5) * 44_100.0).to_int_clamped()
  var sines = 0.0, cosines = 0.0
  for i, sample in samples[first..first + 3528] {
    angle = tau * hertz * F64(i) / 44_100.0
    sines += sample * angle.sin()
    cosines += sample * angle.cos()
  }

  sines.hypot(cosines)
}

test "three octaves of G begin at the meeting" {
  set_time_limit(120s)
  samples = download(trio())
  expect samples.size == 374_850  // That's eight and a half seconds.
  for hertz in [196.0, 392.0, 784.0] {
    expect strength(samples, hertz, 2.51) > 5.0 * strength(samples, hertz, 2.42)
  }
}

// The trio's fifteen notes fill one batch and most of another.
test "every note of every twin is heard to begin, at its pitch and its time" {
  set_time_limit(120s)
  samples = download(trio())
  expect samples[..22_050].all(sample => sample == 0.0)
  for (octave, times) in [
    (2.0, [2.1, 2.2, 2.4, 2.5, 2.7]),
    (1.0, [1.5, 1.75, 2.25, 2.5, 3.0]),
    (0.5, [0.0, 0.625, 1.875, 2.5, 3.75]),
  ] {
    for i, hertz in [261.6, 293.7, 329.6, 392.0, 440.0] {
      before = strength(samples, octave * hertz, times[i] - 0.08)
      expect strength(samples, octave * hertz, times[i] + 0.01) > 3.0 * before
    }
  }
}

test "each note of the passage begins in all three octaves at once" {
  set_time_limit(120s)
  samples = download(crossing_with_eve())
  for (step, hertz) in [(0, 523.3), (2, 392.0), (4, 523.3), (5, 415.3), (6, 392.0), (7, 311.1)] {
    time = 7.94 + F64(step) * 30.0 / 66.0
    for octave in [0.5, 1.0, 2.0] {
      before = strength(samples, octave * hertz, time - 0.09)
      expect strength(samples, octave * hertz, time + 0.01) > 3.0 * before
    }
  }
}

// These are steps 1 to 4 and step 46, for Ada and then for Bob.
test "with swing, the off-beats begin late, in each twin's own time" {
  set_time_limit(120s)
  samples = download(swung(crossing(0, 100, 0), 50))
  for (hertz, time) in [
    (523.3, 0.0), (622.3, 0.64), (784.0, 0.85), (466.2, 1.46), (466.2, 11.38),
    (130.8, 3.65), (155.6, 3.83), (196.0, 3.89), (116.5, 4.08), (116.5, 14.28),
  ] {
    expect strength(samples, hertz, time + 0.01) > 3.0 * strength(samples, hertz, time - 0.09)
  }
}

// The melody's one note, a G, is held from 1 s to 2 s.
test "a note speaks at once, lasts for as long as it's held, and then stops" {
  set_time_limit(120s)
  var piece = trio()
  piece.melody.clear()
  for i in 0..3 {
    piece.redraw(i, standing_at(500, 500))
    piece.set_instrument(i, :flute)
  }

  samples = download(piece)
  at_first = strength(samples, 196.0, 1.03)
  expect at_first > strength(samples, 196.0, 1.3)
  expect strength(samples, 196.0, 1.9) > at_first / 2.0
  expect strength(samples, 196.0, 2.5) < at_first / 10.0
}

// Eve, who's by the right wall, has the first note to herself.
test "a twin is heard from its own side of the room" {
  set_time_limit(120s)
  (left, right) = (download(trio(), channel: :left), download(trio(), channel: :right))
  expect strength(right, 130.8, 0.0) > 2.0 * strength(left, 130.8, 0.0)
}

test "six twins in unison against one wall are loud, but don't clip" {
  set_time_limit(120s)
  instrument = each(Instrument.marimba, Instrument.harp, Instrument.reed)
  var piece = trio()
  for _ in 0..3 { piece.add_twin(standing_at(0, 0)) }
  for i in 0..6 {
    piece.redraw(i, standing_at(0, 0))
    piece.set_instrument(i, instrument)
    piece.set_register(i, :middle)
  }

  peak = download(piece).map(sample => sample.abs()).max() else 0.0
  expect 0.3 < peak < 1.0
}
