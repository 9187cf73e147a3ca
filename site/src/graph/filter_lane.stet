// The lower lane, which has each filter's curve, their sum, and the headroom that it needs.
import ../colors { hue }
import ../rules/filter { Filter }
import ../rules/grid
import ../rules/response { SampleRate, curve_of }
import ../session
import ./axes { LaneGrid, LaneTitle }
import ./plot { Plot, filter_lane, left, whole }

pub view FilterLane(plot: Plot) {
  <g class="filter-lane">
    <LaneGrid plot={plot} lane={filter_lane}/>
    <clipPath id="filter-lane">
      <rect y={filter_lane.top} width={plot.width} height={filter_lane.bottom - filter_lane.top}/>
    </clipPath>
    <g clip-path="url(#filter-lane)">
      for index, filter in session.bank.filters key index {
        if filter.is_on {
          <OwnCurve
            plot={plot}
            filter={filter}
            rate={session.bank.rate}
            is_selected={session.selected == index}
          />
        }
      }
      if session.volume_cut > 0 { <Headroom plot={plot}/> }
      if session.suggestion is some(next) {
        curve = curve_of(next.filter, next.bank.rate)
        <polyline class="suggested" points={plot.line(filter_lane, curve, whole)}/>
      }
      <polyline class="combined" points={plot.line(filter_lane, session.correction, whole)}/>
    </g>
    <LaneTitle plot={plot} lane={filter_lane} title="Filters, dB"/>
  </g>
}

view OwnCurve(plot: Plot, filter: Filter, rate: SampleRate, is_selected: Bool) {
  <polygon
    class="own-curve"
    class.selected={is_selected}
    style.--hue={hue(filter)}
    points={plot.band(filter_lane, curve_of(filter, rate), grid.flat, whole)}
  />
}

view Headroom(plot: Plot) {
  live decibels = grid.to_decibels(session.volume_cut)
  live y = filter_lane.y(@decibels)

  <g class="headroom">
    <line x1={left} x2={plot.right()} y1={@y} y2={@y}/>
    <text x={left + 8.0} y={@y + (if @decibels > 13.0 { 14.0 } else { -5.0 })}>
      "Headroom {@decibels.to_fixed(1)} dB"
    </text>
  </g>
}
