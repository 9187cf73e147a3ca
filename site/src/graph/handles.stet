// The dots and grips by which the filters are dragged.
import ../colors { hue }
import ../rules/filter { Filter }
import ../session
import ../wording
import ./gestures { Grip }
import ./plot { Plot, filter_lane, left }

// The side grips of even the sharpest peak stay this far out, where they clear its dot.
const least_reach = 22.0

// A finger on a handle drags it, and one anywhere else on the graph still scrolls the page. The
// grips are drawn first, so that they never cover a neighbor's dot.
//
// A double click on anything here is kept from the graph, which would add a peak there.
pub view Handles(plot: Plot) {
  if session.suggestion is some(next) {
    is_hidden = session.bank.filters.any(it => is_covered(plot, next.filter, it))
    if not is_hidden { <Invitation plot={plot} filter={next.filter}/> }
  }
  <g on.touchstart.prevent={} on.dblclick={event.stop_propagation()}>
    if session.selected is some(index) and session.selected_filter is some(filter) {
      <SideGrips plot={plot} index={index} filter={filter}/>
    }
    for index, filter in session.bank.filters key index {
      <Dot plot={plot} index={index} filter={filter}/>
    }
  </g>
}

fn is_covered(plot: Plot, filter: Filter, other: Filter) -> Bool {
  across = plot.x_of_hertz(F64(filter.hertz)) - plot.x_of_hertz(F64(other.hertz))
  across.hypot(filter_lane.y(F64(filter.gain)) - filter_lane.y(F64(other.gain))) < least_reach
}

// An element follows the pointer outside its own edges only if it has an `on.pointermove`, even an
// empty one. The moves then bubble up to the graph, which does the dragging.
view Dot(plot: Plot, index: Int, filter: Filter) {
  live x = plot.x_of_hertz(F64(filter.hertz))
  live y = filter_lane.y(F64(filter.gain))

  <g
    class="handle"
    data-control
    class.off={not filter.is_on}
    style.--hue={hue(filter)}
    role="button"
    tabindex="0"
    aria-label="Filter {index + 1}"
    aria-pressed={filter.is_on}
    aria-description="{wording.effect(filter)}. The arrow keys move it."
    on.focus={session.select(index)}
    on.keydown={gestures.press(index, event)}
    on.wheel={gestures.turn_wheel(index, event)}
    on.pointerdown={gestures.grab(index, :center, event)}
    on.pointermove={}
  >
    <circle class="touch-area" cx={@x} cy={@y} r="16"/>
    <circle class="dot" cx={@x} cy={@y} r="10"/>
    <text x={@x} y={@y}>"{index + 1}"</text>
  </g>
}

view SideGrips(plot: Plot, index: Int, filter: Filter) {
  (x, y) = (plot.x_of_hertz(F64(filter.hertz)), filter_lane.y(F64(filter.gain)))
  reach = max(least_reach, filter.octaves() * plot.octave_width() / 2.0)
  (low, high) = (max(x - reach, left - least_reach), min(x + reach, plot.width))

  <g style.--hue={hue(filter)}>
    <line class="arm" x1={low} x2={high} y1={y} y2={y}/>
    <SideGrip index={index} grip={:low_side} x={low} y={y}/>
    <SideGrip index={index} grip={:high_side} x={high} y={y}/>
  </g>
}

// Its empty `on.pointermove` makes it follow the pointer, as a dot's does.
view SideGrip(index: Int, grip: Grip, x: F64, y: F64) {
  <g
    class="grip grip-{grip.name}"
    data-control
    on.pointerdown={gestures.grab(index, grip, event)}
    on.pointermove={}
  >
    <circle class="touch-area" cx={x} cy={y} r="14"/>
    <rect x={x - 3.0} y={y - 8.0} width="6" height="16" rx="3"/>
  </g>
}

// Marks where the suggested filter would go. The keyboard has the button beside the graph.
view Invitation(plot: Plot, filter: Filter) {
  live x = plot.x_of_hertz(F64(filter.hertz))
  live y = filter_lane.y(F64(filter.gain))
  live is_near_right = @x > plot.width - 100.0

  <g
    class="invitation"
    data-control
    data-once
    role="presentation"
    on.click={session.take_suggestion()}
    on.dblclick={event.stop_propagation()}
  >
    <circle cx={@x} cy={@y} r="10"/>
    <text class="plus" x={@x} y={@y}>"+"</text>
    <text x={@x + (if @is_near_right { -44.0 } else { 44.0 })} y={@y}>
      "Suggested"
    </text>
  </g>
}
