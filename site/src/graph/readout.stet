// The numbers under the pointer, and those of the selected filter.
import ../rules/grid { Point, to_decibels }
import ../session
import ../wording
import ./plot { Lane, Plot, filter_lane }

pub view Readout(plot: Plot, pointed: Point?) {
  <g class="readout">
    if pointed is some(point) and session.fit.span.has(point) {
      <Cursor plot={plot} point={point}/>
    }
    if session.selected_filter is some(filter) {
      <Caption
        id="selection"
        plot={plot}
        lane={filter_lane}
        words="{wording.effect(filter)}, Q {filter.q}"
      />
    }
  </g>
}

view Cursor(plot: Plot, point: Point) {
  x = plot.x(F64(point))
  measured = session.fit.measured[point]
  corrected = measured + session.correction[point]
  levels = "{to_decibels(measured).to_fixed(1)} → {to_decibels(corrected).to_fixed(1)} dB"
  miss = wording.change(corrected - session.fit.target[point])

  <line x1={x} x2={x} y1={plot.speaker.top} y2={filter_lane.bottom}/>
  <Caption
    id="cursor"
    plot={plot}
    lane={plot.speaker}
    words="{wording.point(point)}: {levels}, error {miss}"
  />
}

view Caption(plot: Plot, lane: Lane, words: Str, ...text) {
  <text x={plot.right() - 8.0} y={lane.bottom - 8.0} ...>{words}</text>
}
