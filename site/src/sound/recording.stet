// Records one pass with the synthesizer that plays it, without waiting for it to be heard.
import browser
import ../formats/wav { sample_rate }
import ../rules/piece { Piece }
import ../rules/room { second }
import ../rules/score { Score }
import ../rules/tones
import ./synth { Synth }

const silence_before = second / 2
const ring_after = 3 * second

// Gives a WAV file.
pub fn record(piece: Piece) -> List<u8> {
  score = Score(piece)
  frames = (silence_before + score.length() + ring_after) * sample_rate / second
  context = OfflineAudioContext(2, frames, sample_rate)
  voices = Synth(context)
  for tone in tones.of_all_twins(piece, score, tones.whole_pass(score)) {
    voices.play(tone, silence_before + tone.start)
  }

  sound = await context.start_rendering()
  wav.encode(sound.get_channel_data(0).list(), sound.get_channel_data(1).list())
}
