import ../rules/grid { Point }
import ../session
import ./axes { FrequencyLabels }
import ./filter_lane { FilterLane }
import ./gestures
import ./handles { Handles }
import ./plot { Plot, height }
import ./readout { Readout }
import ./speaker_lane { SpeakerLane }

var window_width = Window.size().0

task follow_window {
  loop {
    await Window.wait_for(["resize"])
    @window_width = Window.size().0
  }
}

// A small screen gets a narrower drawing and not a shrunken one, so that its text can be read.
live plot = Plot(F64((@window_width - 40).clamp(300, 900)), session.sofa)

pub view Graph() {
  var pointed: Point? = none

  fn follow(event: PointerEvent) {
    @pointed = grid.point_at(@plot.position_at(event.x * @plot.width / event.width))
    gestures.drag(@plot, event)
  }

  fn move_cursor(event: KeyEvent) {
    if event.ctrl or event.meta or event.alt { return }
    steps = if event.shift { 10 } else { 1 }
    change = match event.key {
      "ArrowLeft" => -steps
      "ArrowRight" => steps
      else => return
    }

    span = session.fit.span
    @pointed = ((@pointed else session.fit.range.first) + change).clamp(span.first, span.last)
    event.prevent_default()
  }

  <section class="panel graph" aria-label="Graph">
    <header>
      <h2>{session.fit.name}</h2>
      <Legend/>
    </header>
    // Whatever is drawn on the graph counts as the empty graph, unless it's a control itself.
    <svg
      id="graph"
      data-control
      viewBox="0 0 {@plot.width} {height}"
      role="group"
      aria-label="Loudness by frequency"
      tabindex="0"
      on.keydown={move_cursor(event)}
      on.blur={@pointed = none}
      on.pointermove={follow(event)}
      on.pointerleave={@pointed = none}
      on.pointerup={gestures.release(event)}
      on.pointercancel={gestures.cancel()}
      on.dblclick={gestures.add_peak_at(@plot, event)}
    >
      <SpeakerLane plot={@plot}/>
      <FilterLane plot={@plot}/>
      <FrequencyLabels plot={@plot}/>
      <Readout plot={@plot} pointed={@pointed}/>
      <Handles plot={@plot}/>
    </svg>
    <p class="hint">
      "Drag a dot to move its filter, and its side grips to set the width. Double-click to add one. "
      "Point at the graph, or use the left and right arrow keys on it, to read its numbers."
    </p>
  </section>
}

view Legend() {
  <ul class="legend" aria-label="Legend">
    <li class="key-measured">"Measured"</li>
    if session.sofa.seats.size > 1 { <li class="key-seat">"Each seat"</li> }
    <li class="key-corrected">"Corrected"</li>
    <li class="key-target">"Target"</li>
    <li class="key-error">"Error"</li>
    <li class="key-dip">"Narrow dip"</li>
    <li class="key-combined">"All filters"</li>
  </ul>
}
