// Builds each tone from sine waves, and plays it with a little echo.
import browser
import random
import ../rules/time { Micros, micros, seconds }
import ../rules/tones { Tone }
import ./timbre { Partial }

const note_level = 0.15
const marked_note_level = 0.25

// The marked note rings on for this many times as long as the others.
const marked_note_ring = 2.5

// After this many of its fades, a sound is too quiet to hear.
const fades_to_silence = 7.0

const echo_seconds = 1.8
const echo_level = 0.3

// Tones go into the `bus`, and from there through the `effects`, an echo and a limiter.
pub type Synth { context: BaseAudioContext, effects: GainNode, bus: GainNode }

pub fn Synth.new(context: BaseAudioContext) -> Synth {
  // Six twins on one note add up to more than a speaker can take.
  limiter = DynamicsCompressorNode(context, threshold: -9, knee: 6, ratio: 20, attack: 0.001)
  limiter.connect(context.destination)

  effects = GainNode(context)
  echo = ConvolverNode(context, buffer: fading_noise(context))
  echo_volume = GainNode(context, gain: echo_level)
  effects.connect(limiter)
  effects.connect(echo)
  echo.connect(echo_volume)
  echo_volume.connect(limiter)

  bus = GainNode(context)
  bus.connect(effects)
  Synth { context, effects, bus }
}

fn fading_noise(context: BaseAudioContext) -> AudioBuffer {
  length = (echo_seconds * context.sample_rate).to_int_clamped(1)
  buffer = AudioBuffer(length: length, number_of_channels: 2, sample_rate: context.sample_rate)
  var rng = random.new(1)
  for channel in 0..2 {
    samples = List.filled_by(length, i => {
      F32((2.0 * rng.float() - 1.0) * (-fades_to_silence * F64(i) / F64(length)).exp())
    })

    buffer.copy_to_channel(Float32Array(samples), channel)
  }

  buffer
}

// `time` is on the context's clock.
pub fn Synth.play(self, tone: Tone, time: Micros) { play_dry(@context, @bus, tone, time) }

pub fn Synth.play_recorded(self, sound: AudioBuffer, time: Micros) {
  source = AudioBufferSourceNode(@context, buffer: sound)
  source.connect(@bus)
  source.start(seconds(time))
}

// Silences every tone so far, including those that haven't begun, by abandoning their bus.
pub fn Synth.hush(edit self) {
  @bus.gain.set_target_at_time(0, @context.current_time, 0.008)
  @bus = GainNode(@context)
  @bus.connect(@effects)
}

// Sends a tone straight to `output`, with no echo.
pub fn play_dry(context: BaseAudioContext, output: AudioNode, tone: Tone, time: Micros) {
  voice = timbre.of(tone.instrument)
  level = if tone.is_marked { marked_note_level } else { note_level }
  start = seconds(time)

  envelope = GainNode(context, gain: 0)
  envelope.gain.set_value_at_time(0, start)
  envelope.gain.linear_ramp_to_value_at_time(level, start + voice.attack)
  envelope.gain.set_target_at_time(0, seconds(time + tone.length), voice.release * ring(tone))
  panner = StereoPannerNode(context, pan: 0.8 * tone.side)
  envelope.connect(panner)
  panner.connect(output)

  for partial in voice.partials {
    wave = OscillatorNode(context, frequency: timbre.frequency(tone.pitch) * partial.ratio)
    volume = GainNode(context, gain: partial.level)
    volume.gain.set_target_at_time(0, start, partial.fade * ring(tone))
    wave.connect(volume)
    volume.connect(envelope)
    wave.start(start)
    wave.stop(seconds(time + audible_for(tone)))
  }
}

fn ring(tone: Tone) -> F64 {
  if tone.is_marked { marked_note_ring } else { 1.0 }
}

pub fn audible_for(tone: Tone) -> Micros {
  tone.length + micros(timbre.of(tone.instrument).release * ring(tone) * fades_to_silence)
}
