import ../rules/grid { Point }
import ../session
import ./axes { FrequencyLabels }
import ./filter_lane { FilterLane }
import ./gestures
import ./handles { Handles }
import ./plot { Plot, height }
import ./readout { Readout }
import ./speaker_lane { SpeakerLane }

var window_width = Window.size().0

task follow_window {
  loop {
    await Window.wait_for(["resize"])
    @window_width = Window.size().0
  }
}

// A small screen gets a narrower drawing and not a shrunken one, so that its text can be read.
live plot =
  Plot(F64((@window_width - 40).clamp(300, 900)), session.fit, session.project.measurement.span)

pub view Graph() {
  var pointed: Point? = none

  fn follow(event: PointerEvent) {
    @pointed = grid.point_at(@plot.position_at(event.x * @plot.width / event.width))
    gestures.drag(@plot, event)
  }

  <section class="panel graph" aria-label="Graph">
    <header>
      <h2>{session.project.measurement.name}</h2>
      <Legend/>
    </header>
    <svg
      id="graph"
      viewBox="0 0 {@plot.width} {height}"
      role="group"
      aria-label="Loudness by frequency"
      tabindex="-1"
      on.pointermove={follow(event)}
      on.pointerleave={@pointed = none}
      on.pointerup={gestures.release(event)}
      on.pointercancel={gestures.cancel()}
      on.dblclick={gestures.add_peak_at(@plot, event)}
    >
      <SpeakerLane plot={@plot}/>
      <FilterLane plot={@plot}/>
      <FrequencyLabels plot={@plot}/>
      <Readout plot={@plot} pointed={@pointed}/>
      <Handles plot={@plot}/>
    </svg>
    <p class="hint">
      "Drag a dot to move its filter, and its side grips to set the width. Double-click to add one."
    </p>
  </section>
}

view Legend() {
  <ul class="legend" aria-label="Legend">
    <li class="key-measured">"Measured"</li>
    <li class="key-corrected">"Corrected"</li>
    <li class="key-target">"Target"</li>
    <li class="key-error">"Error"</li>
    <li class="key-dip">"Narrow dip"</li>
    <li class="key-combined">"All filters"</li>
  </ul>
}
