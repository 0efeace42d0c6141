// The dials that set a shot, and the buttons that throw it.
import icons { Icon }
import ../state/aim { Dial }
import ../state/game
import ../state/voyage
import ../state/watch
import ./focus
import ./planets { NextPlanetButton }
import ./slider { Slider }
import ./stray_clicks

pub view Controls() {
  <div class="controls">
    // Each planet gets new sliders, so that one that's held through Back or Forward is let go.
    <Dials key={game.place}/>
    <div class="buttons">
      // It stays one button throughout, so that it keeps the focus and Space goes on working.
      <button
        id={focus.go_id}
        class="primary"
        aria-disabled={@is_mined_out}
        on.click={press_go(event)}
      >
        {@go_label}
      </button>
      if game.is_free_play { <FreePlayButton/> } else { <FlyOnButton/> }
    </div>
  </div>
}

// A repeat would be about the next planet.
view FlyOnButton() {
  <button
    disabled={watch.is_digging}
    on.click={if not stray_clicks.is_repeat(event) { voyage.fly_on() }}
  >
    <Icon name={icons.rocket}/>"Fly on"
  </button>
}

view FreePlayButton() {
  if watch.phase is none {
    <button on.click={game.take_hint()}><Icon name={icons.lightbulb}/>"Hint"</button>
  } else if watch.is_digging {
    <button on.click={stop()}>"Stop"</button>
  } else if watch.recovered > 0 {
    <NextPlanetButton/>
  }
}

live is_mined_out = not watch.is_digging and not game.can_aim

live go_label = if @is_mined_out {
  "No treasure left"
} else if watch.phase is none {
  "Throw the drop"
} else if watch.is_digging {
  "Skip to the end"
} else {
  "Aim again"
}

// A repeat would skip the dig that the first click began.
fn press_go(event: PointerEvent) {
  if not stray_clicks.is_repeat(event) { game.go() }
}

fn stop() {
  game.stop()
  focus.pass_to_go()
}

view Dials() {
  for dial in Dial.all {
    <Slider dial={dial} reading={dial.reading(game.shot)} on.set={game.set(dial, value)}/>
  }
}
