// The owner's choices: the limits on suggestions, his target, and what his equipment can do.
import widgets/range_slider { Range }
import ../rules/filter { Tenths }
import ../rules/gain_step { GainStep }
import ../rules/grid { Span, point_count }
import ../rules/measurement { Smoothing }
import ../rules/project { DipWidth }
import ../rules/response { SampleRate }
import ../rules/target { Preset }
import ../session
import ../wording

pub view LimitControls() {
  live project = session.project

  <section class="panel" aria-label="Limits">
    <h2>"Limits on suggestions"</h2>
    <div class="pair">
      <label>
        "Narrowest dip to boost"
        <select value={@project.dip_width} on.change={session.change(it => it.dip_width = value)}>
          for width in DipWidth.all { <option value={width.name}>{width.label}</option> }
        </select>
      </label>
      <label>
        "Smoothing"
        <select value={@project.smoothing} on.change={session.change(it => it.smoothing = value)}>
          for smoothing in Smoothing.all {
            <option value={smoothing.name}>{smoothing.label}</option>
          }
        </select>
      </label>
    </div>
    if @project.smoothing != :off {
      <p class="hint">
        "Dips that are narrow without smoothing stay hatched, and aren't boosted. "
        "The error follows the smoothed curve, where a dip also has to be {@project.smoothing.label} wider to be boosted."
      </p>
    }
    <Slider
      label="Most boost"
      low={0.0}
      high={12.0}
      amount={@project.max_boost}
      on.slide={session.adjust(it => it.max_boost = value)}
    />
    <RangeSlider/>
  </section>
}

view RangeSlider() {
  var thumbs = Range { low: session.project.range.first, high: session.project.range.last }

  task follow_project {
    restart on session.project.range

    @thumbs = Range { low: session.project.range.first, high: session.project.range.last }
  }

  fn store() {
    range = Span { first: @thumbs.low, last: @thumbs.high }
    session.adjust(it => it.range = range)
  }

  <div class="range">
    <span>"Range to correct"</span>
    <span id="range" class="amount">{wording.span(session.fit.range)}</span>
    <range_slider.Slider
      class="thumbs"
      aria-label="Range to correct"
      low_label="Lowest frequency"
      high_label="Highest frequency"
      max={point_count - 1}
      value={edit @thumbs}
      on.input={store()}
    />
  </div>
}

pub view TargetControls() {
  live target = session.project.target

  <section class="panel" aria-label="Target">
    <header>
      <h2>"Target"</h2>
      <div class="segmented" role="group" aria-label="Presets">
        for preset in Preset.all {
          <button
            class="small"
            aria-pressed={@target == preset.target()}
            on.click={session.change(it => it.target = preset.target())}
          >
            {preset.label}
          </button>
        }
      </div>
    </header>
    if @target.pasted is some(table) {
      <p class="hint">"The target is built on “{table.name}”."</p>
    }
    <Slider
      label="Bass lift"
      low={0.0}
      high={10.0}
      amount={@target.bass}
      on.slide={session.adjust(it => it.target.bass = value)}
    />
    <Slider
      label="Tilt"
      unit="dB/oct"
      low={-2.0}
      high={1.0}
      amount={@target.tilt}
      on.slide={session.adjust(it => it.target.tilt = value)}
    />
    <Slider
      label="Level"
      low={-12.0}
      high={12.0}
      amount={@target.offset}
      on.slide={session.adjust(it => it.target.offset = value)}
    />
  </section>
}

pub view EquipmentControls() {
  <section class="panel" aria-label="Equipment">
    <h2>"Your equipment"</h2>
    <div class="pair">
      <label>
        "Filters allowed"
        <input
          type="number"
          min="1"
          max="32"
          value={session.bank.capacity}
          on.change={session.set_capacity(value)}
        />
      </label>
      <label>
        "Sample rate"
        <select value={session.bank.rate} on.change={session.change(it => it.bank.set_rate(value))}>
          for rate in SampleRate.all { <option value={rate.name}>{rate.label}</option> }
        </select>
      </label>
      <label>
        "Gain step"
        <select value={session.bank.step} on.change={session.change(it => it.bank.set_step(value))}>
          for step in GainStep.all { <option value={step.name}>{step.label}</option> }
        </select>
      </label>
    </div>
  </section>
}

view Slider(label: Str, low: F64, high: F64, amount: Tenths, unit: Str = "dB", on.slide: Tenths) {
  <div class="slider">
    <span>{label}</span>
    <input
      type="range"
      aria-label={label}
      min={low}
      max={high}
      step="0.1"
      value={amount}
      on.input={on.slide(value)}
    />
    <span class="amount">"{wording.signed(F64(amount))} {unit}"</span>
  </div>
}
