// A click can move the buttons or take them away, so the second half of a double click could land
// on anything. Unless it's on the very same button it's a stray, and does nothing.
import browser
import shading { Vec2, vec2 }
import widgets/dialog

// A press is the second half of a click that it follows by less than this many milliseconds, and
// is within this many pixels of.
const soon = 500.0
const near: F32 = 12

data Button { element: Element, label: Text }
data Click { button: Button, pixel: Vec2, time: F64 }

var last_click: Click? = none

// The button that the latest press began on.
var pressed: Button? = none

// If the latest press is a second half, this is the only button that may hear of it.
var only_for: Button? = none

// The pointer whose press is a stray, until it's lifted.
var stray: Int? = none

// The page's outermost element, which guards all that's in it. A listener on the window would need
// no help from `Dialog`, but in a test only a handler's event is timed by the page's clock.
pub view Main(children: view(), ...main) {
  <main on.mount={drop_strays()} on.pointerdown={press(event)} on.pointerup={lift(event)} ...>
    children()
  </main>
}

// A press never leaves a `dialog.Dialog`, so package.stet lets the page draw only this one.
pub view Dialog(label: Str, children: view(), on.close) {
  <dialog.Dialog aria-label={label} on.close={on.close()} on.pointerdown={press(event)}>
    children()
  </dialog.Dialog>
}

// An element's own `on.pointerdown` runs before `Main` hears of it, so it asks this before it acts.
pub fn is_stray(event: PointerEvent) -> Bool {
  repeated_by(event) is some(button) and button_under(event) != button
}

fn press(event: PointerEvent) {
  (@pressed, @only_for) = (button_under(event), repeated_by(event))
  @stray = if is_stray(event) { event.id } else { none }
}

// A click is noted here and not at `on.click`, which a disabled button never gets, and which a
// phone moves toward the button's middle.
fn lift(event: PointerEvent) {
  if @pressed is some(button) and button_under(event) == button {
    @last_click = Click { button, pixel: pixel_of(event), time: event.time_stamp }
  }
}

// Sees to it that nothing hears the rest of a stray's events.
fn drop_strays() {
  window.on_touchstart(drop_if_astray, capture: true, passive: false)
  window.on_mousedown(drop_if_astray, capture: true)
  window.on_pointermove(event => if @stray == event.pointer_id { drop(event) }, capture: true)
  window.on_pointerup(
    event => if @stray == event.pointer_id {
      drop(event)
      @stray = none
    },
    capture: true,
  )

  // A key's click has a `detail` of 0.
  window.on_click(event => if event.detail > 0 { drop_if_astray(event) }, capture: true)
}

// The button whose click this press is the second half of. A busy page hears of a press late, so
// this goes by when it happened.
fn repeated_by(event: PointerEvent) -> Button? {
  click = try @last_click
  is_near = (pixel_of(event) - click.pixel).length() <= near
  if is_near and event.time_stamp - click.time < soon { click.button } else { none }
}

// This looks again at each event, since the buttons can move while a finger is down.
fn drop_if_astray(event: Event) {
  if @only_for is some(button) and button_of(event) != button { drop(event) }
}

fn drop(event: Event) {
  event.stop_immediate_propagation()
  event.prevent_default()
}

fn button_of(event: Event) -> Button? {
  element = try event.target_element?.closest("button")
  Button { element, label: element.get_attribute("aria-label") else element.text_content }
}

fn button_under(event: PointerEvent) -> Button? { button_of(try browser.event_of(event.handle)) }

fn pixel_of(event: PointerEvent) -> Vec2 { vec2(F32(event.client_x), F32(event.client_y)) }
