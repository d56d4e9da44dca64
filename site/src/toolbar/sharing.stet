// Taking the piece out of the page.
import browser
import router
import widgets/toasts
import ../formats/link
import ../formats/midi
import ../studio

pub action copy_link() {
  skip if running

  (address, _) = router.url.cut('#')
  if await Clipboard.write("{window.origin}{address}#{link.encode(studio.piece)}") {
    toasts.show("Copied a link that holds the whole piece.", kind: :success)
  } else {
    toasts.show("This browser wouldn't copy the link.", kind: :error)
  }
}

pub fn download_midi() {
  Files.download(File([Uint8Array(midi.encode(studio.piece))], "twins.mid", type: "audio/midi"))
}
