// One dial. A browser moves a slider as soon as a finger lands on it, though the finger may be
// there to scroll the page, so this holds the new reading back until it's clear that it was meant.
import browser
import icons { Icon }
import ../state/aim { Dial }
import ../state/game
import ./stray_clicks

// A browser has begun to scroll, if it's going to, before a finger has gone this many pixels.
const shortest_drag = 16.0

type Finger =
  | away
  | undecided(x: F64, y: F64, held_reading: Int?)
  | dragging(reading_before: Int)
  | ignored

pub view Slider(dial: Dial, reading: Int, on.set: Int) {
  var finger = Finger.away
  live thumb = if @finger is :undecided(_, _, some(held)) { held } else { reading }

  fn press(event: PointerEvent) {
    @finger = if event.touch or event.pen { :undecided(event.x, event.y, none) } else { :away }
  }

  // An echo never reaches `press`, though the browser still slides for it. The listener is passive,
  // so that a scroll doesn't wait for it.
  fn ignore_echoes(input: HTMLElement) {
    input.on_touchstart(
      _ => if stray_clicks.is_echo and @finger == :away { @finger = :ignored },
      passive: true,
    )
  }

  fn slide(new_reading: Int) {
    match @finger {
      :away | :dragging(_) => on.set(new_reading)
      :undecided(x, y, _) => @finger = :undecided(x, y, new_reading)
      :ignored => {}
    }
  }

  fn move(event: PointerEvent) {
    :undecided(x, y, held_reading) = @finger else return
    if (event.x - x).abs() > max(shortest_drag, 2.0 * (event.y - y).abs()) {
      @finger = :dragging(reading)
      if held_reading is some(held) { on.set(held) }
    }
  }

  fn lift() {
    if @finger is :undecided(_, _, some(held)) { on.set(held) }
    @finger = :away
  }

  // The browser has taken the finger, as it does to scroll, but may go on sliding until it's
  // lifted.
  fn cancel() {
    if @finger is :dragging(reading_before) { on.set(reading_before) }
    if @finger != :away { @finger = :ignored }
  }

  <fieldset class="dial" disabled={not game.can_aim}>
    <label for={dial.name}>{dial.label}</label>
    <button
      class="ghost icon small"
      aria-label="Decrease {dial.label.lower_ascii()}"
      on.click={on.set(reading - dial.step)}
    >
      <Icon name={icons.minus}/>
    </button>
    <input
      id={dial.name}
      type="range"
      min={dial.least}
      max={dial.most}
      step={dial.step}
      value={@thumb}
      on.input={slide(value)}
      on.pointerdown={press(event)}
      on.pointermove={move(event)}
      on.pointerup={lift()}
      on.pointercancel={cancel()}
      on.mount={ignore_echoes(element)}
      on.touchend={@finger = :away}
      on.touchcancel={@finger = :away}
    />
    <button
      class="ghost icon small"
      aria-label="Increase {dial.label.lower_ascii()}"
      on.click={on.set(reading + dial.step)}
    >
      <Icon name={icons.plus}/>
    </button>
    <span class="reading">{dial.written(reading)}</span>
  </fieldset>
}
