// Records one pass with the synthesizer that plays it, without waiting for it to be heard.
import browser
import ../formats/wav { sample_rate }
import ../rules/piece { Piece }
import ../rules/score { Score }
import ../rules/time { second }
import ../rules/tones { Tone }
import ./synth { Synth }

const silence_before = second / 2
const ring_after = 3 * second

// A tone costs the browser time even while it's waiting to begin, so they're recorded in batches.
const batch_size = 8

// Gives a WAV file.
pub fn record(piece: Piece) -> List<u8> {
  // What's recorded is the whole pass.
  claim if succeeds { play_in_batches.calls.size == 1 }
  claim before play_in_batches(_, recorded) {
    is_permutation(
      recorded,
      tones.of_all_twins(piece, Score(piece), tones.whole_pass(Score(piece))),
    )
  }

  score = Score(piece)
  frames = (silence_before + score.length() + ring_after) * sample_rate / second
  context = OfflineAudioContext(2, frames, sample_rate)
  voices = Synth(context)
  played = tones.of_all_twins(piece, score, tones.whole_pass(score)).sorted_by(tone => tone.start)
  await play_in_batches(voices, played)
  sound = await context.start_rendering()
  wav.encode(sound.get_channel_data(0).list(), sound.get_channel_data(1).list())
}

fn play_in_batches(voices: Synth, played: [Tone]) {
  // Each tone is synthesized once.
  claim if succeeds { synth.play_dry.calls.size == played.size }
  claim before synth.play_dry(_, _, tone, _) {
    identical(played.get(synth.play_dry.calls.size), tone)
  }

  // Each batch is put where its first tone belongs.
  claim before Synth.play_recorded(_, _, time) {
    last record_dry(recorded) returned _ and time == silence_before + recorded[0].start
  }

  claim if succeeds { Synth.play_recorded.calls.size == record_dry.calls.size }

  for first in 0..played.size by batch_size {
    batch = played[first..min(first + batch_size, played.size)]
    dry = await record_dry(batch)
    voices.play_recorded(dry, silence_before + played[first].start)
  }
}

fn record_dry(batch: [Tone]) -> AudioBuffer {
  require not batch.is_empty()
  claim before synth.play_dry(_, _, tone, time) { time == tone.start - batch[0].start }

  start = batch[0].start
  end = batch.map(tone => tone.start + synth.audible_for(tone)).max() else start
  context = OfflineAudioContext(2, (end - start) * sample_rate / second, sample_rate)
  for tone in batch {
    synth.play_dry(context, context.destination, tone, tone.start - start)
  }

  await context.start_rendering()
}
