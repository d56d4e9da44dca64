// The page's way out to the ear. It's a port so that tests can listen.
import browser
import ../rules/time { Micros, micros }
import ../rules/tones { Tone }
import ./synth { Synth }

pub port Speaker {
  // A browser allows sound only after a click or a key press, so a handler has to call this first.
  // It gives false if there's no way to make sound.
  wake() -> Bool

  // Whether the browser has let sound begin. Until then the clock stands still.
  is_awake() -> Bool
  now() -> Micros

  // How long sound takes to come out, which is noticeable with wireless headphones.
  delay() -> Micros
  play(tone: Tone, time: Micros)
  hush()
}

var context: AudioContext? = none
var voices: Synth? = none

pub data BrowserSpeaker {}

pub BrowserSpeaker is Speaker {
  fn wake(self) -> Bool { wake_context() }
  fn is_awake(self) -> Bool { is_context_running() }
  fn now(self) -> Micros { context_time() }
  fn delay(self) -> Micros { output_delay() }
  fn hush(self) { hush_voices() }

  fn play(self, tone: Tone, time: Micros) {
    claim play_tone(tone: tone, time: time) called and play_tone.calls.size == 1

    play_tone(tone, time)
  }
}

fn wake_context() -> Bool {
  if not window.supports("AudioContext") { return false }
  audio = @context else AudioContext()
  if @voices is none { @voices = Synth(audio) }
  @context = audio
  resume(audio)
  true
}

action resume(audio: AudioContext) {
  overlap if running

  await audio.resume()
}

fn is_context_running() -> Bool { @context?.state == :running }

fn context_time() -> Micros { micros(@context?.current_time else 0.0) }

fn output_delay() -> Micros {
  audio = @context else return 0
  if audio.supports("outputLatency") { micros(audio.output_latency) } else { 0 }
}

fn play_tone(tone: Tone, time: Micros) {
  // Once it's awake, the speaker passes each tone on to the synthesizer, once and unchanged.
  claim old @voices is none or synth.play_dry(tone: tone, time: time) called
  claim synth.play_dry.calls.size <= 1

  if @voices is some(voices) { voices.play(tone, time) }
}

fn hush_voices() {
  if edit @voices is some(voices) { voices.hush() }
}
