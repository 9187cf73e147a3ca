// What the pointer, the wheel and the keys do to the filters on the graph.
import ../rules/filter { Filter, nearest_hertz, nearest_q, q_for_octaves }
import ../rules/gain_step { GainStep }
import ../rules/grid
import ../session
import ./plot { Plot, filter_lane }

pub type Grip = center | low_side | high_side

// `start` is the filter as it was grabbed, and `x` and `y` are where the pointer was in the window.
data Drag { index: Int, grip: Grip, start: Filter, pointer: Int, x: F64, y: F64 }

var held: Drag? = none

pub fn grab(index: Int, grip: Grip, event: PointerEvent) {
  if event.button != 0 { return }
  session.settle()
  session.select(index)
  session.preview_filter(index, _ => {})
  start = session.bank.filters[index]
  @held = Drag { index, grip, start, pointer: event.id, x: event.client_x, y: event.client_y }
}

pub fn drag(plot: Plot, event: PointerEvent) {
  current = @held else return
  if event.id != current.pointer { return }

  // Any other change, such as Delete or Undo, ends the drag.
  if not session.is_adjusting or session.selected != current.index {
    @held = none
    return
  }

  scale = plot.width / event.width
  octaves = (event.client_x - current.x) * scale / plot.octave_width()
  decibels = (current.y - event.client_y) * scale / filter_lane.decibel_height()
  session.preview_filter(
    current.index,
    it => it = current.moved(octaves, decibels, session.bank.step),
  )
}

fn Drag.moved(self, octaves: F64, decibels: F64, step: GainStep) -> Filter {
  var filter = @start
  if @grip == :center {
    if octaves != 0.0 { filter.shift(octaves) }
    filter.raise(decibels, step)
  } else {
    widening = 2.0 * (if @grip == :high_side { octaves } else { -octaves })
    filter.q = nearest_q(q_for_octaves(max(0.01, filter.octaves() + widening)))
  }

  filter
}

pub fn release(event: PointerEvent) {
  if @held?.pointer != event.id { return }
  @held = none
  session.settle()
}

pub fn cancel() {
  if @held.take() is not none { session.abandon() }
}

// In the filters' lane, the new peak goes under the pointer. In the speaker's, it's given the gain
// that brings that frequency to the target.
pub fn add_peak_at(plot: Plot, event: PointerEvent) {
  scale = plot.width / event.width
  (position, y) = (plot.position_at(event.x * scale), event.y * scale)
  miss = session.fit.residual(session.correction)[grid.point_at(position)]
  decibels = if y < filter_lane.top { grid.to_decibels(-miss) } else { filter_lane.decibels_at(y) }
  session.add_filter(Filter {
    hertz: nearest_hertz(grid.hertz_of(position)),
    gain: session.bank.step.nearest(decibels),
    q: 3.0,
  })
}

pub fn press(index: Int, event: KeyEvent) {
  if event.ctrl or event.meta or event.alt { return }
  steps = if event.shift { 10.0 } else { 1.0 }
  gain_step = session.bank.step
  decibels = if event.shift { 1.0 } else { grid.to_decibels(gain_step.level()) }
  match event.key {
    "ArrowUp" => nudge(index, it => it.raise(decibels, gain_step))
    "ArrowDown" => nudge(index, it => it.raise(-decibels, gain_step))
    "ArrowRight" => nudge(index, it => it.shift(0.02 * steps))
    "ArrowLeft" => nudge(index, it => it.shift(-0.02 * steps))
    "PageUp" => nudge(index, it => it.sharpen(1.1))
    "PageDown" => nudge(index, it => it.sharpen(1.0 / 1.1))
    "Enter" | " " => session.switch_filter(index, not session.bank.filters[index].is_on)
    "Delete" | "Backspace" => {
      // Otherwise the focus would stay on this dot, which is about to be the next filter's.
      Window.focus("graph")
      session.delete_filter(index)
    }
    else => return
  }

  // The graph has its own use for the arrow keys.
  event.stop_propagation()
  event.prevent_default()
}

// Only the selected filter takes the wheel, so scrolling the page past a dot changes nothing.
pub fn turn_wheel(index: Int, event: PointerEvent) {
  if session.selected != index or event.dy == 0.0 { return }
  event.prevent_default()
  nudge(index, it => it.sharpen(if event.dy < 0.0 { 1.05 } else { 1.0 / 1.05 }))
}

fn nudge(index: Int, make_change: fn(edit Filter)) {
  if @held is not none { return }
  session.select(index)
  session.preview_filter(index, make_change)
  session.settle_soon()
}
