// Taking the piece out of the page.
import browser
import router
import widgets/toasts
import ../formats/link
import ../formats/midi
import ../sound/recording
import ../studio

pub action copy_link() {
  skip if running

  (address, _) = router.url.cut('#')
  if await Clipboard.write("{window.origin}{address}#{link.encode(studio.piece)}") {
    toasts.show("Copied a link that holds the whole piece.", kind: :success)
  } else {
    toasts.show("This browser wouldn't copy the link.", kind: :error)
  }
}

pub fn download_midi() {
  Files.download(File([Uint8Array(midi.encode(studio.piece))], "twins.mid", type: "audio/midi"))
}

pub action download_sound() {
  queue if running

  toasts.show("Recording one pass…", duration: 2s)
  file = await recording.record(copy studio.piece)
  Files.download(File([Uint8Array(file)], "twins.wav", type: "audio/wav"))
}
