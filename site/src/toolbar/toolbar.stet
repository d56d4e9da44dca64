import icons { Icon }
import widgets/menus
import ../rules/examples { Example }
import ../studio
import ./opening
import ./sharing

pub view Toolbar() {
  <div class="toolbar row">
    <button
      class="ghost icon"
      aria-label="Undo"
      data-tip="Undo"
      disabled={not studio.can_undo}
      on.click={studio.undo_change()}
    >
      <Icon name={icons.undo_2}/>
    </button>
    <button
      class="ghost icon"
      aria-label="Redo"
      data-tip="Redo"
      disabled={not studio.can_redo}
      on.click={studio.redo_change()}
    >
      <Icon name={icons.redo_2}/>
    </button>
    <menus.Menu class="ghost" aria-label="Pieces">
      view label() {
        <Icon name={icons.music}/><span class="wide-only">"Pieces"</span>
      }
      for example in Example.all {
        <menus.MenuItem aria-label={example.title} on.click={opening.open(example)}>
          <span class="example">{example.title}<small class="muted">{example.summary}</small></span>
        </menus.MenuItem>
      }
    </menus.Menu>
    <menus.Menu class="ghost" aria-label="Share">
      view label() {
        <Icon name={icons.share}/><span class="wide-only">"Share"</span>
      }
      <menus.MenuItem on.click={sharing.copy_link()}>"Copy a link"</menus.MenuItem>
      <menus.MenuItem on.click={sharing.download_sound(studio.piece)}>
        "Download as sound"
      </menus.MenuItem>
      <menus.MenuItem on.click={sharing.download_midi()}>"Download as MIDI"</menus.MenuItem>
    </menus.Menu>
  </div>
}
