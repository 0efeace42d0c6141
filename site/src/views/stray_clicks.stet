// A stray click was meant for something that has just gone or changed. There are three kinds, and
// each has a guard, since none of them catches all that another does.
//
// - A repeat is a later click of what the system counts as a double one. Only this guard catches a
//   mouse on a button that stays put but now means something else, or a double click that's slower
//   than half a second.
// - A click that's too soon comes just after a dig ends, on a button that the ending brought up.
//   Only this guard catches a key, or a click that follows no other.
// - An echo is a press just after a click, in the same spot, when the button that was clicked has
//   gone. Only this guard covers the whole page, the planet and the sliders too, and catches two
//   taps that the browser doesn't count as a double one.
//
// A button asks for the first two, and the third is always on.
import browser
import vectors { vec2 }
import ../rules/flight { Vector }
import ../state/watch

// How long a hand takes to notice that something has gone.
const reaction_time = 500ms

pub fn is_repeat(click: PointerEvent) -> Bool { click.click_count > 1 }

var has_seen_ending = false

// A dig that ended long ago, as after a reload, is shown still, and brings no wait.
pub live is_too_soon = watch.phase == :over and watch.is_moving and not @has_seen_ending

task wait_after_dig {
  restart on watch.phase

  @has_seen_ending = false
  if watch.phase != :over { return }
  await sleep(reaction_time)
  @has_seen_ending = true
}

// An echo can land this many pixels from its click, which is about a fingertip's width.
const widest_drift = 30.0

// A click outside a dialog is on the dialog, which closes as a button would go.
data Click { button: Element, label: Text?, spot: Vector }

var last_click: Click? = none

// The time stamp at which the last click's echoes ended. It's none until they have.
var echoes_end: F64? = none

// Whether the latest press is an echo. No handler hears that press or its click, but a browser
// moves a slider for a finger anyway, so a slider has to ask.
pub var is_echo = false

pub fn silence_echoes() {
  document.on_pointerdown(event => hear_press(event), capture: true)
  document.on_mousedown(event => if @is_echo { silence(event) }, capture: true)

  // A click that's made by a key has a `detail` of 0.
  document.on_click(event => if event.detail > 0 { hear_click(event) }, capture: true)
}

fn hear_press(event: browser.PointerEvent) {
  @is_echo = @last_click is some(last)
    and event.time_stamp <= (@echoes_end else event.time_stamp)
    and (spot_of(event) - last.spot).length() <= widest_drift
    and last.has_gone(event)
  if @is_echo { event.stop_propagation() }
}

fn hear_click(event: MouseEvent) {
  if @is_echo { return silence(event) }
  button = event.target_element?.closest("button, dialog") else return
  remember(Click { button, label: button.text_content, spot: spot_of(event) })
}

// A page that's busy, as with making a planet, may hear of a press only after this has woken. So a
// press goes by its time stamp, and a new event's stamp gives the time on that clock.
action remember(click: Click) {
  restart if running

  @last_click = click
  @echoes_end = none
  await sleep(reaction_time)
  @echoes_end = Event("now").time_stamp
}

// A button has gone if it was removed, moved or covered. The one that throws only changes its
// label. A mouse's second click on it is a repeat, but a second tap may not be, so for a finger a
// new label is a new button.
fn Click.has_gone(self, press: browser.PointerEvent) -> Bool {
  if press.pointer_type != "mouse" and @button.text_content != @label { return true }
  not @button.contains(press.target_element)
    and not @button.contains(document.element_from_point(@spot.x, @spot.y))
}

fn silence(event: MouseEvent) {
  event.prevent_default()
  event.stop_propagation()
}

fn spot_of(event: MouseEvent) -> Vector { vec2(event.client_x, event.client_y) }
