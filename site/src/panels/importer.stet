// The dialog that takes a table, and shows what was read from it before anything is replaced.
import uploads
import extra/code_view { CodeField }
import widgets/dialog { AlertDialog }
import ../graph/plot { Lane, Plot }
import ../rules/measurement { Measurement, Unusable }
import ../rules/readings { Readings }
import ../rules/seats { Refusal }
import ../rules/target { Target }
import ../session
import ../wording

var is_open = false
var text = ""
var name = ""
var is_file_unreadable = false

type Outcome = usable(Measurement) | unusable(Unusable)

live found = readings.parse(@text)
live outcome = Outcome.usable(Measurement("", @found.rows)) catch why { Outcome.unusable(why) }

live seat_refusal: Refusal? = if @outcome is :usable(table) and not session.is_example {
  session.seats.refusal(table.span)
} else {
  none
}

pub fn open() { (@is_open, @is_file_unreadable) = (true, false) }

fn clear_and_close() { (@is_open, @text, @name) = (false, "", "") }

// A table can be pasted anywhere on the page.
pub fn offer(event: TextEvent) {
  if @is_open or readings.parse(event.text).rows.size < 2 { return }
  event.prevent_default()
  (@text, @name) = (event.text, "")
  open()
}

action read_file(files: List<File>) {
  restart if running

  file = files.first() else return
  contents = await Files.read_text(file)
  @is_file_unreadable = contents is none
  if contents is some(table) { (@text, @name) = (table, Files.name(file)) }
}

// The table may have been typed by hand, so Escape keeps it, and a click outside does nothing.
pub view Importer() {
  if @is_open {
    <AlertDialog class="importer" aria-label="Paste a table" on.close={@is_open = false}>
      <Form/>
    </AlertDialog>
  }
}

// A CodeField keeps Tab for indenting until Escape is pressed, but here Escape closes the dialog.
fn leave_table(event: KeyEvent) {
  if event.key != "Tab" { return }
  event.prevent_default()
  last_control = if @outcome is :usable(_) { "use-table" } else { "cancel-table" }
  Window.focus(if event.shift { last_control } else { "table-name" })
}

view Form() {
  var keeps_filters = false

  fn finish(unnamed: Str = "Pasted table") -> Measurement? {
    :usable(measurement) = @outcome else return none
    title: Text = if @name.is_blank() { unnamed } else { @name.trim() }
    named = Measurement { ..measurement, name: title }
    clear_and_close()
    named
  }

  fn use_as_target() {
    table = finish() else return
    session.change(it => it.target = Target { pasted: table })
  }

  fn add_seat() {
    session.add_seat(finish(unnamed: session.seats.free_name()) else return)
  }

  <uploads.DropZone class="stack" on.files={read_file(value)}>
    <h2>"Paste a table"</h2>
    <p class="muted">
      "Each line needs a frequency in Hz and then a loudness in dB, as from REW or a spreadsheet. You can also drop a file here. Nothing leaves this device."
    </p>
    <CodeField
      aria-label="Table"
      autofocus
      placeholder="63  78.5"
      value={edit @text}
      on.input={@is_file_unreadable = false}
      on.keydown={leave_table(event)}
    />
    <Summary/>
    <label>"Name" <input id="table-name" placeholder="Pasted table" value={edit @name}/></label>
    if not session.bank.filters.is_empty() {
      <label>
        <input type="checkbox" checked={edit @keeps_filters}/>
        "Keep my filters for the new measurement"
      </label>
    }
    <footer class="row">
      <uploads.FileButton class="ghost" multiple={false} on.files={read_file(value)}>
        "Open a file"
      </uploads.FileButton>
      <button id="cancel-table" class="ghost end" on.click={clear_and_close()}>"Cancel"</button>
      <button disabled={@outcome is :unusable(_)} on.click={use_as_target()}>
        "Use as target"
      </button>
      if not session.is_example {
        <button
          disabled={@outcome is :unusable(_) or @seat_refusal is not none}
          on.click={add_seat()}
        >
          "Add as another seat"
        </button>
      }
      <button
        id="use-table"
        class="primary"
        disabled={@outcome is :unusable(_)}
        on.click={session.load(finish() else return, @keeps_filters)}
      >
        "Use as measurement"
      </button>
    </footer>
  </uploads.DropZone>
}

view Summary() {
  <div id="summary" role="status">
    match @outcome {
      :usable(measurement) => {
        <Thumbnail measurement={measurement}/>
        <p class="success">
          "Read {@found.rows.size.with_noun("row", "rows")}, covering {wording.span(measurement.span)}."
        </p>
      }
      :unusable(why) => if not @text.is_blank() { <p class="danger">{why.message}</p> }
    }
    if @is_file_unreadable { <p class="danger">"That file isn't plain text."</p> }
    if @found.skipped.first() is some(line) {
      <p class="warning">
        "Skipped {@found.skipped.size.with_noun("line", "lines")} that couldn't be read, starting at line {line}."
      </p>
    }
    if @found.odd_line is some(line) {
      <p class="warning">
        "Line {line} has a different number of columns from other rows, so check how the table was read."
      </p>
    }
    if @seat_refusal is some(why) { <p id="seat-refusal" class="warning">{why.message}</p> }
  </div>
}

view Thumbnail(measurement: Measurement) {
  (low, high) = plot.extremes(measurement.levels, measurement.span)
  small = Plot {
    width: 560.0,
    speaker: Lane { top: 0.0, bottom: 70.0, low: low - 3.0, high: high + 3.0 },
  }

  <svg viewBox="0 0 {small.width} {small.speaker.bottom}" role="img" aria-label="The table's shape">
    <polyline points={small.line(small.speaker, measurement.levels, measurement.span)}/>
  </svg>
}
