// The page's one guard against the rest of a double click. It drops such a click before any handler
// hears it, in two cases:
//
// - It lands on another control than the first click did, since that closed a dialog or moved the
//   page. Buttons, links and labels are controls, and so is anything that's marked `data-control`.
// - It lands on a control that's marked `data-once`, where it would act on something new, such as
//   the next row or the next suggestion.
import browser

const controls = "button, a, label, [data-control]"

// The control that the first of a run of clicks was on.
var aim: browser.Element? = none
var has_strayed = false

pub fn guard() {
  document.on_mousedown(event => press(event), capture: true)
  document.on_click(event => drop_if_unmeant(event), capture: true)
  document.on_dblclick(event => drop_if_unmeant(event), capture: true)
}

fn press(event: MouseEvent) {
  control = landing(event, controls)
  if event.detail <= 1 { @aim = control }
  @has_strayed = control != @aim
}

// `detail` counts the clicks in a row, and is 0 for one that comes from a key.
fn drop_if_unmeant(event: MouseEvent) {
  is_stray = @has_strayed and event.detail > 0
  is_repeat = event.detail > 1 and landing(event, "[data-once]") is not none
  if not (is_stray or is_repeat) { return }
  event.prevent_default()
  event.stop_propagation()
}

fn landing(event: MouseEvent, selector: Str) -> browser.Element? {
  event.target?.as<browser.Element>()?.closest(selector)
}
