// The lines and numbers behind the curves.
import ./plot { Lane, Plot, filter_lane, left }

pub view LaneGrid(plot: Plot, lane: Lane) {
  <rect
    class="lane"
    x={left}
    y={lane.top}
    width={plot.right() - left}
    height={lane.bottom - lane.top}
    rx="4"
  />
  for decade in [10, 100, 1000, 10000] {
    for digit in 1..=9 if 20 < digit * decade < 20000 {
      x = plot.x_of_hertz(F64(digit * decade))
      <line class="rule" class.major={digit == 1} x1={x} x2={x} y1={lane.top} y2={lane.bottom}/>
    }
  }
  for decibels in lane.ticks() {
    y = lane.y(F64(decibels))
    <line class="rule" x1={left} x2={plot.right()} y1={y} y2={y}/>
    <text class="tick level" x={left - 7.0} y={y}>{"{decibels}".replace("-", "−")}</text>
  }
}

pub view LaneTitle(plot: Plot, lane: Lane, title: Str) {
  <text class="lane-title" x={plot.right() - 8.0} y={lane.top + 16.0}>{title}</text>
}

pub view FrequencyLabels(plot: Plot) {
  for hertz in [20, 50, 100, 200, 500, 1000, 2000, 5000, 10000, 20000] {
    <text class="tick frequency" x={plot.x_of_hertz(F64(hertz))} y={filter_lane.bottom + 17.0}>
      if hertz == 20 { "20 Hz" } else if hertz < 1000 { "{hertz}" } else { "{hertz / 1000}k" }
    </text>
  }
}
