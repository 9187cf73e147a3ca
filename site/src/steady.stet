// Switches that stay under the pointer, so that they can be clicked off and on again. What they
// switch changes the height of the advice and the warning above it, and of the settings below.
import browser
import ./rules/project { Project }
import ./session

// The room, in pixels, that the page is given where scrolling alone can't put the switch back.
pub data Slack { above: F64 = 0.0, least_height: F64 = 0.0 }

var last: (Project, Slack)? = none

// It lasts only until the next change, so that no gap is left for good.
pub live slack = if @last is some((project, room)) and project == session.settled {
  room
} else {
  Slack {}
}

// A press mustn't move the focus, since that would end the typing in a field and move the page in
// the middle of the click. So both views prevent `mousedown`, and `hold` moves the focus instead.
pub view Switch(id: HtmlName, name: Str, is_on: Bool, on.switch: Bool, ...input) {
  <input
    id={id}
    type="checkbox"
    role="switch"
    aria-label="{name} on"
    checked={is_on}
    on.mousedown.prevent={}
    on.change={
      hold(id)
      on.switch(checked)
    }
    ...
  />
}

// A switch that a click on its children also works. The label does that itself, since the browser's
// own way would scroll a half-hidden switch into view, so it mustn't hear the switch's own click.
pub view LabeledSwitch(
  id: HtmlName,
  name: Str,
  is_on: Bool,
  children: view(),
  on.switch: Bool,
  ...label,
) {
  <label
    role="presentation"
    on.mousedown.prevent={}
    on.click.prevent={
      hold(id)
      on.switch(not is_on)
    }
    ...
  >
    children()
    <Switch
      id={id}
      name={name}
      is_on={is_on}
      on.click={event.stop_propagation()}
      on.switch={on.switch(value)}
    />
  </label>
}

// This is called just before the change.
action hold(id: Str) {
  restart if running

  control = document.get_element_by_id(id) else return
  top = control.get_bounding_client_rect().top
  if document.active_element != control {
    control.focus(prevent_scroll: true, focus_visible: false)
  }

  @last = none
  await next_draw()

  // A page scrolls only by whole pixels, and not past its top.
  ideal = window.scroll_y + control.get_bounding_client_rect().top - top
  scroll = max(0.0, ideal.ceil())
  @last = (
    session.settled,
    Slack { above: scroll - ideal, least_height: scroll + F64(window.inner_height) },
  )
  await next_draw()
  window.scroll_to(top: scroll, behavior: :instant)
}
