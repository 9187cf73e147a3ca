// Keeps a switch under the pointer, so that it can be clicked off and on again. What it switches
// changes the height of the advice and the warning above it, and of the settings below.
import browser
import ./rules/project { Project }
import ./session

// The room, in pixels, that the page is given where scrolling alone can't put the switch back.
pub data Slack { above: F64 = 0.0, least_height: F64 = 0.0 }

var last: (Project, Slack)? = none

// It lasts only until the next change, so that no gap is left for good.
pub live slack = if @last is some((project, room)) and project == session.settled {
  room
} else {
  Slack {}
}

// Call this just before the change. It also gives the switch the focus, which a press on it mustn't
// do, since that would end the typing in a field and move the page in the middle of the click.
pub action hold(id: Str) {
  restart if running

  control = document.get_element_by_id(id) else return
  top = control.get_bounding_client_rect().top
  if document.active_element != control {
    control.focus(prevent_scroll: true, focus_visible: false)
  }

  @last = none
  await next_draw()

  // A page scrolls only by whole pixels, and not past its top.
  ideal = window.scroll_y + control.get_bounding_client_rect().top - top
  scroll = max(0.0, ideal.ceil())
  @last = (
    session.settled,
    Slack { above: scroll - ideal, least_height: scroll + F64(window.inner_height) },
  )
  await next_draw()
  window.scroll_to(top: scroll, behavior: :instant)
}
