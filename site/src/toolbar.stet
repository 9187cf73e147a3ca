// The page's title, its main buttons and its shortcuts.
import icons { Icon }
import widgets/shortcuts { Command }
import ./panels/importer
import ./session { Direction }

const commands: List<Command<Direction>> = [
  Command { id: :back, label: "Undo", keys: "mod+z" },
  Command { id: :forward, label: "Redo", keys: "mod+shift+z" },
  Command { id: :forward, label: "Redo", keys: "mod+y" },
]

var listener = shortcuts.Listener()

pub fn press(event: KeyEvent) {
  if @listener.press(event, commands) is some(direction) { session.travel(direction) }
}

pub view Toolbar() {
  <header class="top">
    <Icon name={icons.audio_waveform}/>
    <hgroup>
      <h1>"Equalizer Curve Fitter"</h1>
      <p>"Paste a measurement, drag filters until it meets the target, and copy the settings."</p>
    </hgroup>
    <div class="row">
      <button
        class="icon ghost"
        aria-label="Undo"
        data-tip="Undo"
        disabled={not session.history.can_undo()}
        on.click={session.travel(:back)}
      >
        <Icon name={icons.undo_2}/>
      </button>
      <button
        class="icon ghost"
        aria-label="Redo"
        data-tip="Redo"
        disabled={not session.history.can_redo()}
        on.click={session.travel(:forward)}
      >
        <Icon name={icons.redo_2}/>
      </button>
      <button on.click={importer.open()}>
        <Icon name={icons.clipboard_paste}/>"Paste a table"
      </button>
      <a class="button" href="#settings"><Icon name={icons.arrow_down_to_line}/>"Get settings"</a>
    </div>
  </header>
}
