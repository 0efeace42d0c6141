// An echo is a press that comes just after a click, in the same spot, when the button that was
// clicked has gone. It was meant for that button, so nothing else on the page hears it.
import browser
import vectors { vec2 }
import ../rules/flight { Vector }

const longest_pause = 500ms

// A second press can land this many pixels from the first, which is about a fingertip's width.
const widest_drift = 30.0

// A click outside a dialog is on the dialog, which closes as a button would go.
data Click { button: Element, label: Text?, spot: Vector }

var last_click: Click? = none

// The time stamp at which the last click's echoes ended. It's none until they have.
var echoes_end: F64? = none

// Whether the latest press is an echo.
var is_echo = false

pub fn silence_echoes() {
  document.on_pointerdown(event => hear_press(event), capture: true)
  document.on_mousedown(event => if @is_echo { silence(event) }, capture: true)

  // A click that's made by a key has a `detail` of 0.
  document.on_click(event => if event.detail > 0 { hear_click(event) }, capture: true)
}

fn hear_press(event: browser.PointerEvent) {
  @is_echo = @last_click is some(last)
    and event.time_stamp <= (@echoes_end else event.time_stamp)
    and (spot_of(event) - last.spot).length() <= widest_drift
    and last.has_gone(event)
  if @is_echo { event.stop_propagation() }
}

fn hear_click(event: MouseEvent) {
  if @is_echo { return silence(event) }
  button = event.target_element?.closest("button, dialog") else return
  remember(Click { button, label: button.text_content, spot: spot_of(event) })
}

// A page that's busy, as with making a planet, may hear of a press only after this has woken. So a
// press goes by its time stamp, and a new event's stamp gives the time on that clock.
action remember(click: Click) {
  restart if running

  @last_click = click
  @echoes_end = none
  await sleep(longest_pause)
  @echoes_end = Event("now").time_stamp
}

// A button has gone if it was removed, moved or covered. The one that throws only changes its
// label. It drops the second click of a double one itself, but a browser may not count two taps as
// that, so for a finger a new label is a new button.
fn Click.has_gone(self, press: browser.PointerEvent) -> Bool {
  if press.pointer_type != "mouse" and @button.text_content != @label { return true }
  not @button.contains(press.target_element)
    and not @button.contains(document.element_from_point(@spot.x, @spot.y))
}

fn silence(event: MouseEvent) {
  event.prevent_default()
  event.stop_propagation()
}

fn spot_of(event: MouseEvent) -> Vector { vec2(event.client_x, event.client_y) }
