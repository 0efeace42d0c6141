// The dials that set a throw, and the buttons that make it.
import icons { Icon }
import ../state/aim { Dial }
import ../state/game
import ../worlds/atlas { PlanetNumber }

pub view Controls() {
  <div class="controls">
    // Each planet gets new sliders, so that one that's held through Back or Forward is let go.
    for dial in Dial.all { <Slider dial={dial} key={game.number}/> }
    <div class="buttons">
      // It stays one button throughout, so that it keeps the focus and Space goes on working.
      <button id="go" class="primary" on.click={press_go(event)}>{@go_label}</button>
      if game.phase is none {
        <button on.click={game.take_hint()}><Icon name={icons.lightbulb}/>"Hint"</button>
      } else if game.is_digging {
        <button on.click={stop()}>"Stop"</button>
      } else if game.recovered > 0 {
        <NextPlanetButton/>
      }
    </div>
  </div>
}

live go_label = if game.phase is none {
  "Throw the drop"
} else if game.is_digging {
  "Skip to the end"
} else {
  "Aim again"
}

// The second half of a double click would skip the dig that the first half began.
fn press_go(event: PointerEvent) {
  if event.click_count <= 1 { game.go() }
}

fn stop() {
  game.aim_again()
  Window.focus("go")
}

pub fn visit(planet: PlanetNumber) {
  game.visit(planet)
  Window.focus("go")
}

// This appears where Stop was, so a click in its first half second was meant for that.
view NextPlanetButton() {
  var is_ready = false

  task get_ready {
    await sleep(500ms)
    @is_ready = true
  }

  <button on.click={if @is_ready { visit(atlas.after(game.number)) }}>
    "Next planet"
  </button>
}

view Slider(dial: Dial) {
  live reading = dial.reading(game.throw)

  <fieldset class="dial" disabled={game.is_digging}>
    <label for={dial.name}>{dial.label}</label>
    <button
      class="ghost icon small"
      aria-label="Decrease {dial.label.lower_ascii()}"
      on.click={game.turn(dial, -1)}
    >
      <Icon name={icons.minus}/>
    </button>
    <input
      id={dial.name}
      type="range"
      min={dial.least}
      max={dial.most}
      value={@reading}
      on.input={game.aim(dial.set(game.throw, value))}
    />
    <button
      class="ghost icon small"
      aria-label="Increase {dial.label.lower_ascii()}"
      on.click={game.turn(dial, 1)}
    >
      <Icon name={icons.plus}/>
    </button>
    <span class="reading">"{@reading}{dial.unit}"</span>
  </fieldset>
}
