// The picture of the planet, which is three canvases laid over each other.
import browser
import ../paint/openings
import ../paint/pen { Pen, canvas_pixels, pen_for, wipe }
import ../paint/rock
import ../paint/scene
import ../paint/scenery
import ../state/game
import ../state/voyage
import ../state/watch
import ./pointer

pub view Stage() {
  <div
    class="stage"
    class.busy={not game.can_aim}
    role="img"
    aria-label="{game.level.recipe.name}, cut in half"
    on.pointerdown={pointer.press(event)}
    on.pointermove={pointer.move(event)}
    on.pointerup={pointer.lift(event)}
    on.pointercancel={pointer.cancel(event)}
    on.lostpointercapture={pointer.lift(event)}
  >
    <Canvas layer={:rock} key={game.number}/>
    <Canvas layer={:openings} key={game.number}/>
    <Canvas layer={:figures}/>
  </div>
}

type Layer = rock | openings | figures

// A browser whose graphics restart wipes a canvas and resets its pen, so a new one takes its place.
view Canvas(layer: Layer) {
  var times_wiped = 0

  fn paint(canvas: HTMLCanvasElement) {
    canvas.on_contextrestored(_ => @times_wiped += 1)
    pen = pen_for(canvas) else return
    match layer {
      :rock => rock.paint(pen, game.level.planet.ground, game.level.recipe.hue)
      :openings => await follow_ground(pen)
      :figures => await animate(pen)
    }
  }

  <canvas
    class={layer.name}
    key={@times_wiped}
    width={canvas_pixels}
    height={canvas_pixels}
    on.mount={await paint(element)}
  ></canvas>
}

fn follow_ground(pen: Pen) {
  var shown = openings.solid()
  loop {
    if game.ground != shown {
      openings.repaint(pen, shown, game.ground)
      shown = game.ground
    }

    _ = await Window.next_frame()
  }
}

fn animate(pen: Pen) {
  loop {
    now = await Window.next_frame()
    seconds = if Window.matches_media("(prefers-reduced-motion: reduce)") {
      0.0
    } else {
      now / 1000.0
    }

    wipe(pen)
    scenery.clouds(pen, game.level.planet.spin, seconds)
    scenery.trees(pen, game.ground, game.level.recipe.hue)
    all = game.level.planet.treasures
    if watch.playback is some(playback) {
      scene.digging(pen, playback, all, game.throw, seconds)
    } else if voyage.is_over {
      scene.deserted(pen, game.planet, all, seconds)
    } else {
      scene.aiming(pen, game.planet, all, game.throw, game.forecast, watch.ghost, seconds)
    }
  }
}
