// The filters as a table, where their settings can be typed.
import fields
import icons { Icon }
import extra/data_table
import ../colors { hue }
import ../rules/filter { Filter, Shape, one_octave_q, shelf_q }
import ../rules/grid
import ../session
import ../steady
import ../wording

data Row { index: Int }
Row is fields.Fields

const headings = ["On", "Shape", "Frequency", "Gain", "Q", "Width"]

table blank_filter(shape: Shape) -> Filter {
  :peak       => Filter { shape, hertz: 1000.0, gain: 0.0, q: one_octave_q }
  :low_shelf  => Filter { shape, hertz: 120.0, gain: 0.0, q: shelf_q }
  :high_shelf => Filter { shape, hertz: 5000.0, gain: 0.0, q: shelf_q }
}

pub view FilterList() {
  live rows = List.filled_by(session.bank.filters.size, index => Row { index })
  live columns = headings.map(it => data_table.column(it, it, has_data: false))
    + [data_table.actions_column("Delete")]
  live table =
    data_table.table(@rows, row => "{row.index}", @columns, data_table.Query { page_size: 32 })

  <section class="panel" id="filters" aria-label="Filters" tabindex="-1">
    <header>
      <h2>"Filters"</h2>
      <BoostWarning/>
      <div class="row">
        for shape in Shape.all {
          <button
            class="small"
            aria-label="Add a {shape.label.lower_ascii()}"
            disabled={session.bank.is_full()}
            on.click={session.add_filter(blank_filter(shape))}
          >
            <Icon name={icons.plus}/>{shape.label}
          </button>
        }
        <button
          class="small ghost"
          disabled={@rows.is_empty()}
          on.click={session.delete_all_filters()}
        >
          "Delete all"
        </button>
      </div>
    </header>
    <data_table.Table
      table={@table}
      label="Filter settings"
      cards={false}
      empty="There are no filters yet."
    >
      view row(index, row) {
        <data_table.TableRow
          table={@table}
          index={index}
          row={row}
          cell={Cell}
          on.focusin={session.select(row.record.index)}
        />
      }
    </data_table.Table>
  </section>
}

view BoostWarning() {
  <div id="boost-warning" role="status">
    if session.boosted_dip is some(dip) {
      lift = grid.to_decibels(dip.lift).to_fixed(1)
      <p class="warning">
        <Icon name={icons.triangle_alert}/>
        "Your filters boost the narrow dip at {wording.point(dip.bottom)} by {lift} dB."
      </p>
    }
  </div>
}

view Cell(row: Row, field: Text) {
  index = row.index
  filter = session.bank.filters.get(index) else return
  name = "Filter {index + 1}"

  match field {
    "On" => <steady.LabeledSwitch
      id="filter-switch-{index}"
      name={name}
      is_on={filter.is_on}
      class="switch"
      class.selected={session.selected == index}
      style.--hue={hue(filter)}
      on.switch={session.switch_filter(index, value)}
    >
      <span class="dot" class.off={not filter.is_on}>"{index + 1}"</span>
    </steady.LabeledSwitch>
    "Shape" => <select
      aria-label="{name} shape"
      value={filter.shape}
      on.change={session.change_filter(index, it => it.reshape(value))}
    >
      for shape in Shape.all { <option value={shape.name}>{shape.label}</option> }
    </select>
    "Frequency" => <span class="input">
      <input
        inputmode="decimal"
        aria-label="{name} frequency"
        value={filter.hertz}
        on.change={session.change_filter(index, it => it.hertz = value)}
      />
      <span>"Hz"</span>
    </span>
    "Gain" => <span class="input">
      <input
        aria-label="{name} gain"
        value={filter.gain}
        on.change={session.change_filter(index, it => it.gain = value)}
      />
      <span>"dB"</span>
    </span>
    "Q" => <span class="input">
      <input
        inputmode="decimal"
        aria-label="{name} Q"
        value={filter.q}
        on.change={session.change_filter(index, it => it.q = value)}
      />
      <span>"Q"</span>
    </span>
    "Width" => <span class="muted width">
      match filter.shape {
        :peak => "{filter.octaves().to_fixed(2)} octaves"
        :low_shelf => "All below"
        :high_shelf => "All above"
      }
    </span>
    // The rest of a double click would delete the next row, which moves up under the pointer.
    else => <button
      class="icon ghost small"
      data-once
      aria-label="Delete filter {index + 1}"
      on.click={session.delete_filter(index)}
    >
      <Icon name={icons.trash_2}/>
    </button>
  }
}
