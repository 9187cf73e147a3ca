// A click may close a dialog or move the page, and the rest of a double click then lands on
// something that it was never aimed at. Such a click is dropped before any handler hears it.
import browser

// Whatever else is drawn on the graph counts as the empty graph.
const controls = "button, a, label, .handle, .grip, .invitation, #graph"

// The control that the first of a run of clicks was on.
var aim: browser.Element? = none
var is_stray = false

pub fn drop_strays() {
  document.on_mousedown(event => press(event), capture: true)
  document.on_click(event => drop_if_stray(event), capture: true)
  document.on_dblclick(event => drop_if_stray(event), capture: true)
}

fn press(event: MouseEvent) {
  control = event.target?.as<browser.Element>()?.closest(controls)
  if event.detail <= 1 { @aim = control }
  @is_stray = control != @aim
}

// A click that comes from a key has no count.
fn drop_if_stray(event: MouseEvent) {
  if not @is_stray or event.detail == 0 { return }
  event.prevent_default()
  event.stop_propagation()
}
