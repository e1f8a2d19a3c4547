// A browser sends no click for a tap while another finger is down, as one may be on the core, and
// may send none for a slow tap. So for those, the page clicks the button itself.
import browser

const slow_milliseconds = 400.0

// What the fingers have done since the first of them came down.
type Gesture = one_finger(since: F64) | several_fingers | scroll_or_zoom

var gesture = Gesture.scroll_or_zoom

pub fn listen(page: HTMLElement) {
  page.on_touchstart(event => put_down(event), passive: true)
  page.on_pointercancel(_ => @gesture = :scroll_or_zoom)
  page.on_touchend(event => lift(event))
}

fn put_down(event: TouchEvent) {
  @gesture = if event.touches.size > 1 { :several_fingers } else { :one_finger(event.time_stamp) }
}

fn lift(event: TouchEvent) {
  needs_click = match @gesture {
    :one_finger(since) => event.cancelable and event.time_stamp - since > slow_milliseconds
    :several_fingers => true
    :scroll_or_zoom => false
  }

  if not needs_click { return }
  for button in event.changed_touches.filter_map(button_tapped_by) {
    // Otherwise a browser that does send a click would press the button twice.
    if event.cancelable { event.prevent_default() }
    click(button)
  }
}

// A touch's target is where it came down, and it has to lift on the same button.
fn button_tapped_by(touch: Touch) -> HTMLButtonElement? {
  button = try (try touch.target.as<Element>()).closest("button")
  under = document.element_from_point(touch.client_x, touch.client_y)
  if button.contains(under) { button } else { none }
}

action click(button: HTMLButtonElement) {
  overlap if running

  await button.click()
}
