import widgets/dialog
import widgets/toasts
import widgets/tooltips
import ./cast/cast { Cast }
import ./keys
import ./passage/settings { PassageSettings }
import ./player
import ./pointer
import ./roll/roll { Roll }
import ./rules/piece { Piece }
import ./sound/speaker { BrowserSpeaker, Speaker }
import ./stage/stage { Stage }
import ./studio
import ./tangle/tangle { Tangle }
import ./toolbar/toolbar { Toolbar }
import ./toolbar/transport { Transport }

with Speaker = BrowserSpeaker {}

// A walk is only ever redrawn by these two, which leave the other twins alone.
claim never uses Piece.redraw except [studio.set_walk, studio.draft_walk]

// The page plays nothing but the pass, and the single notes that are tried out.
claim never uses Speaker.play except [player.play_stretch, player.audition]

view Page() {
  <div
    class="page dark"
    on.keydown={keys.press(event)}
    on.pointermove={pointer.cancel_draft_if_let_go(event)}
    on.mousedown={keys.note_click()}
    on.pointerup={
      keys.note_click()
      player.lift_finger()
    }
    on.pointercancel={player.cancel_audition()}
  >
    <header>
      <h1>"Twins in a " <em>"Slanted"</em> " Room"</h1>
      <Transport/>
      <Toolbar/>
    </header>
    <main>
      <Stage/>
      <Cast/>
      <PassageSettings/>
      <Roll/>
      <Tangle/>
    </main>
    <dialog.ConfirmDialog/>
    <toasts.ToastList/>
    <tooltips.Tooltips/>
  </div>
}
