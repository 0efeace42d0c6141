// The picture of the planet, which is three canvases laid over each other.
import browser
import ../paint/openings
import ../paint/pen { canvas_pixels, pen_for, wipe }
import ../paint/rock
import ../paint/scene
import ../paint/scenery
import ../state/game
import ./pointer

pub view Stage() {
  <div
    class="stage"
    class.busy={game.is_digging}
    role="img"
    aria-label="{game.level.recipe.name}, cut in half"
    on.pointerdown={pointer.press(event)}
    on.pointermove={pointer.move(event)}
    on.pointerup={pointer.lift(event)}
    on.pointercancel={pointer.cancel(event)}
  >
    <canvas
      class="rock"
      key={game.number}
      width={canvas_pixels}
      height={canvas_pixels}
      on.mount={paint_rock(element)}
    ></canvas>
    <canvas
      class="openings"
      key={game.number}
      width={canvas_pixels}
      height={canvas_pixels}
      on.mount={await follow_ground(element)}
    ></canvas>
    <canvas
      class="figures"
      width={canvas_pixels}
      height={canvas_pixels}
      on.mount={await animate(element)}
    ></canvas>
  </div>
}

fn paint_rock(canvas: HTMLCanvasElement) {
  pen = pen_for(canvas) else return
  rock.paint(pen, game.level.planet.ground, game.level.recipe.hue)
}

fn follow_ground(canvas: HTMLCanvasElement) {
  pen = pen_for(canvas) else return
  var shown = openings.solid()
  loop {
    if game.ground != shown {
      openings.repaint(pen, shown, game.ground)
      shown = game.ground
    }

    _ = await Window.next_frame()
  }
}

fn animate(canvas: HTMLCanvasElement) {
  pen = pen_for(canvas) else return
  loop {
    now = await Window.next_frame()
    seconds = if Window.matches_media("(prefers-reduced-motion: reduce)") {
      0.0
    } else {
      now / 1000.0
    }

    wipe(pen)
    scenery.clouds(pen, game.level.planet.spin, seconds)
    scenery.trees(pen, game.ground, game.level.recipe.hue)
    if game.playback is some(playback) {
      scene.digging(pen, playback, game.throw, seconds)
    } else {
      scene.aiming(pen, game.level.planet, game.throw, game.forecast, game.ghost, seconds)
    }
  }
}
