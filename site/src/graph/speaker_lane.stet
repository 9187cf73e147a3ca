// The upper lane, which has the measurement, the target and the corrected result.
import ../rules/grid
import ../session
import ./axes { LaneGrid, LaneTitle }
import ./plot { Plot, left }

pub view SpeakerLane(plot: Plot) {
  live lane = plot.speaker
  live span = session.fit.span
  live corrected = session.fit.corrected(session.correction)

  <g class="speaker-lane">
    <LaneGrid plot={plot} lane={@lane}/>
    <clipPath id="speaker-lane"><Strip plot={plot} from={left} to={plot.right()}/></clipPath>
    <g clip-path="url(#speaker-lane)">
      <NarrowDips plot={plot}/>
      if session.sofa.seats.size > 1 { <SeatCurves plot={plot}/> }
      <RemainingError plot={plot} corrected={@corrected}/>
      <polyline class="measured" points={plot.line(@lane, session.fit.measured, @span)}/>
      <polyline class="target" points={plot.line(@lane, session.fit.target, @span)}/>
      if session.suggestion is some(next) {
        outcome = session.fit.corrected(next.bank.curve())
        <polyline class="suggested" points={plot.line(@lane, outcome, @span)}/>
      }
      <polyline class="corrected" points={plot.line(@lane, @corrected, @span)}/>
      <Strip class="unscored" plot={plot} from={left} to={plot.x(F64(session.fit.range.first))}/>
      <Strip
        class="unscored"
        plot={plot}
        from={plot.x(F64(session.fit.range.last))}
        to={plot.right()}
      />
    </g>
    <LaneTitle plot={plot} lane={@lane} title="Speaker, dB"/>
  </g>
}

view Strip(plot: Plot, from: F64, to: F64, ...rect) {
  <rect
    x={from}
    y={plot.speaker.top}
    width={max(0.0, to - from)}
    height={plot.speaker.bottom - plot.speaker.top}
    ...
  />
}

view SeatCurves(plot: Plot) {
  <g>
    for index, seat in session.sofa.seats key index {
      <polyline
        class="seat-curve"
        points={plot.line(plot.speaker, session.sofa.aligned(seat), seat.span)}
      />
    }
  </g>
}

view NarrowDips(plot: Plot) {
  <pattern
    id="hatch"
    width="5"
    height="5"
    patternUnits="userSpaceOnUse"
    patternTransform="rotate(45)"
  >
    <line x1="1" x2="1" y1="0" y2="5"/>
  </pattern>
  for dip in session.narrow_dips key dip.first {
    <Strip
      class="narrow-dip"
      fill="url(#hatch)"
      plot={plot}
      from={plot.x(F64(dip.first) - 0.5)}
      to={plot.x(F64(dip.last) + 0.5)}
    />
  }
}

view RemainingError(plot: Plot, corrected: grid.Curve) {
  live target = session.fit.target
  live above = List.filled_by(grid.point_count, point => max(corrected[point], @target[point]))
  live below = List.filled_by(grid.point_count, point => min(corrected[point], @target[point]))

  <polygon class="too-loud" points={plot.band(plot.speaker, @above, @target, session.fit.range)}/>
  <polygon class="too-quiet" points={plot.band(plot.speaker, @below, @target, session.fit.range)}/>
}
