// Taking the piece out of the page.
import browser
import router
import tasks
import widgets/toasts
import ../formats/link
import ../formats/midi
import ../rules/piece { Piece }
import ../sound/recording
import ../studio

pub action copy_link() {
  skip if running

  (address, _) = router.url.cut('#')
  if await Clipboard.write("{window.origin}{address}#{link.encode(studio.piece)}") {
    toasts.show("Copied a link that holds the whole piece.", kind: :success)
  } else {
    toasts.show("This browser wouldn't copy the link.", kind: :error)
  }
}

pub fn download_midi() {
  Files.download(File([Uint8Array(midi.encode(studio.piece))], "twins.mid", type: "audio/midi"))
}

// It's given the piece, since the one in the room may have changed by the time its turn comes.
pub action download_sound(piece: Piece) {
  queue if running

  claim before recording.record(recorded) { recorded == piece }

  // The browser may throw, as when it's short of memory, and that's a panic.
  file = await tasks.isolated(() => await recording.record(piece)) catch _ {
    return toasts.show("The sound couldn't be recorded.", kind: :error, duration: 0s)
  }

  Files.download(File([Uint8Array(file)], "twins.wav", type: "audio/wav"))
}

// Only a toast with a button can be taken down, which happens as this task stops.
task announce_recording {
  run while download_sound.running

  _ = await toasts.show_with_button("Recording one pass…", "Hide", duration: 0s)
}
