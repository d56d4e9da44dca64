// Plays the piece, one pass after another. The speaker's clock leads, and the picture follows it.
import widgets/toasts
import ./rules/melody { Degree }
import ./rules/pass { Pass }
import ./rules/piece { Piece }
import ./rules/score { Score }
import ./rules/time { Micros, second }
import ./rules/tones { Stretch, Tone }
import ./sound/speaker { Speaker }
import ./studio

const rest_between_passes = 3 * second / 2
const run_up_to_meeting = 3 * second

pub var is_playing = false
pub var is_repeating = true
pub var position: Micros = 0

// A pass waits while a walk is being drawn.
live is_running = @is_playing and not studio.is_drawing_walk
pub live has_begun = @is_running or @position > 0

// This is none between passes, and the next one then begins at `position`.
var current_pass: Pass? = none
var last_audition: Micros? = none

pub fn play() {
  if not Speaker.wake() {
    return toasts.show("This browser can't make sound.", kind: :error)
  }

  cancel_audition()
  if @position >= studio.score.length() { seek(0) }
  @is_playing = true
}

pub fn pause() {
  // It seeks to the place that the pass gives for this moment.
  claim old @current_pass is none or seek.calls.size == 1
  claim before seek(time) {
    old @current_pass is some(pass) and last Speaker.now returned now and time == pass.position(now)
  }

  if @current_pass is some(pass) { seek(pass.position(Speaker.now())) }
  @is_playing = false
}

pub fn toggle() {
  claim never uses Storage.set

  if @is_playing { pause() } else { play() }
}

pub fn toggle_repeat() { @is_repeating = not @is_repeating }

pub fn play_meeting() {
  seek(studio.score.meeting - run_up_to_meeting)
  play()
}

pub fn seek(time: Micros) {
  // What the speaker was given of the old pass is never heard on top of the new one.
  claim old @current_pass is none or Speaker.hush called
  claim @current_pass is none

  if @current_pass is not none { Speaker.hush() }
  @current_pass = none
  @position = time.clamp(0, studio.score.length())
}

// Sounds one note in the chosen twin's voice, as soon as the browser allows.
pub action audition(degree: Degree, length: Micros) {
  restart if running

  if not Speaker.wake() { return }
  while not Speaker.is_awake() { await sleep(20ms) }

  // The speaker's clock moves in jumps, and a quick sweep would pile notes up on one instant.
  now = Speaker.now()
  if @last_audition == now { return }
  @last_audition = now

  twin = studio.chosen_twin
  pitch = twin.pitch(studio.piece.scale, degree)
  Speaker.play(
    Tone { twin: twin.name, instrument: twin.instrument, pitch, length },
    now + second / 50,
  )
}

// A finger going down doesn't allow sound, so the first touch's note waits until it's lifted.
pub fn lift_finger() {
  if audition.running { _ = Speaker.wake() }
}

pub fn cancel_audition() { audition.stop() }

live timetable =
  studio.score.parts.map(part => part.steps.map(step => (step.start, step.length, step.onset)))

// Going on from the same moment under a new timetable would make twins skip or repeat notes.
task rewind_when_retimed {
  restart on @timetable

  seek(0)
}

task feed_speaker {
  run while @is_running

  claim before deal_tones(now) { last Speaker.now returned clock and now == clock }

  loop {
    // allow(stops-itself): Nothing is left for the task to do once the last pass is over.
    deal_tones(Speaker.now())
    await sleep(50ms)
  }
}

fn deal_tones(now: Micros) {
  // One stretch is played, from where the last one ended.
  claim play_stretch.calls.size == 1
  claim before play_stretch(_, _, pass, _, _) {
    pass.dealt_until == (old @current_pass?.dealt_until else old @position)
  }

  // The next will begin where this one ends, and the pass isn't dropped until it's all been dealt.
  claim Pass.deal.calls.size == 1
  claim every Pass.deal(_) returned stretch {
    if @current_pass is some(kept) {
      kept.dealt_until == stretch.until
    } else {
      stretch.until >= old studio.score.length()
    }
  }

  // A tone can't be changed once the speaker has it. So each comes from the piece as it is now, and
  // is due within two seconds, which is how long a new note or instrument may go unheard.
  claim before Speaker.play(_, time) { time < now + 2 * second }
  claim before play_stretch(piece, score, _, _, _) {
    piece == old studio.piece and score == old studio.score
  }

  length = studio.score.length()
  var pass = @current_pass else Pass(@position, now)

  // A hidden tab's timers may run only once a second.
  lookahead = if Window.is_visible() { 2 * second / 5 } else { 2 * second }
  play_stretch(studio.piece, studio.score, edit pass, now, lookahead)
  @current_pass = pass
  if pass.position(now) >= length + rest_between_passes {
    @current_pass = none
    @position = 0
    @is_playing = @is_repeating
  }
}

fn play_stretch(piece: Piece, score: Score, edit pass: Pass, now: Micros, lookahead: Micros) {
  require score.parts.size == piece.twins.size

  // The speaker is asked for just the tones of the next stretch, each once. They're all moved by
  // the same amount, so those that begin together in the score still do.
  claim is_permutation(
    Speaker.play.calls.map(call => call.args.tone),
    tones.of_all_twins(piece, score, Stretch {
      from: old pass.dealt_until,
      until: pass.dealt_until,
    }),
  )
  claim every call in Speaker.play.calls { call.args.time == pass.origin + call.args.tone.start }
  claim before Speaker.play(_, time) { time < now + lookahead }

  // A tone takes time to build, so none waits behind one that's due later.
  claim every i in 1..Speaker.play.calls.size {
    Speaker.play.calls[i - 1].args.time <= Speaker.play.calls[i].args.time
  }

  stretch = pass.deal(now, lookahead)
  due = tones.of_all_twins(piece, score, stretch).sorted_by(tone => tone.start)
  for done, tone in due {
    invariant identical(Speaker.play.calls.map(call => call.args.tone), due[..done])

    Speaker.play(tone, pass.origin + tone.start)
  }
}

task move_playhead {
  run while @is_running

  loop {
    _ = await Window.next_frame()
    pass = @current_pass else continue
    @position = min(pass.position(Speaker.now() - Speaker.delay()), studio.score.length())
  }
}
