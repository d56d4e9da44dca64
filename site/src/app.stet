import widgets/toasts
import widgets/tooltips
import ./cast/cast { Cast }
import ./roll/roll { Roll }
import ./sound/speaker { BrowserSpeaker, Speaker }
import ./stage/stage { Stage }
import ./studio
import ./tangle/tangle { Tangle }
import ./transport { Transport }

with Speaker = BrowserSpeaker {}

view Page() {
  <div class="page dark" on.keydown.escape={studio.cancel_drag()}>
    <header>
      <h1>"Twins in a " <em>"Slanted"</em> " Room"</h1>
      <Transport/>
    </header>
    <main>
      <Stage/>
      <Cast/>
      <Roll/>
      <Tangle/>
    </main>
    <toasts.ToastList/>
    <tooltips.Tooltips/>
  </div>
}
