// The picture of the planet, which is three canvases laid over each other.
import browser
import ../paint/figures
import ../paint/openings
import ../paint/pen { Pen, canvas_pixels, pen_for, wipe }
import ../paint/plan
import ../paint/rock
import ../rules/dig { Dig }
import ../rules/drop { reach_for }
import ../rules/treasure { Treasure }
import ../state/game
import ./pointer

pub view Stage() {
  <div
    class="stage"
    class.busy={game.is_digging}
    role="img"
    aria-label="{game.level.recipe.name}, cut in half"
    on.pointerdown={pointer.press(event)}
    on.pointermove={pointer.move(event)}
    on.pointerup={pointer.lift(event)}
    on.pointercancel={pointer.cancel(event)}
  >
    <canvas
      class="rock"
      key={game.number}
      width={canvas_pixels}
      height={canvas_pixels}
      on.mount={paint_rock(element)}
    ></canvas>
    <canvas
      class="openings"
      key={game.number}
      width={canvas_pixels}
      height={canvas_pixels}
      on.mount={await follow_ground(element)}
    ></canvas>
    <canvas
      class="figures"
      width={canvas_pixels}
      height={canvas_pixels}
      on.mount={await animate(element)}
    ></canvas>
  </div>
}

fn paint_rock(canvas: HTMLCanvasElement) {
  pen = pen_for(canvas) else return
  rock.paint(pen, game.level.planet.ground, game.level.recipe.hue)
}

fn follow_ground(canvas: HTMLCanvasElement) {
  pen = pen_for(canvas) else return
  var shown = openings.solid()
  loop {
    ground = game.playback?.dig.ground else game.level.planet.ground
    if ground != shown {
      openings.repaint(pen, shown, ground)
      shown = ground
    }

    _ = await Window.next_frame()
  }
}

fn animate(canvas: HTMLCanvasElement) {
  pen = pen_for(canvas) else return
  loop {
    seconds = (await Window.next_frame()) / 1000.0
    wipe(pen)
    figures.chemist(pen, game.throw)
    if game.playback is some(playback) {
      paint_dig(pen, playback.dig, seconds)
    } else {
      paint_plan(pen, seconds)
    }
  }
}

fn paint_plan(pen: Pen, seconds: F64) {
  plan.track(pen)
  plan.ghost(pen, game.ghost)
  plan.forecast(pen, game.forecast.trail, seconds)
  for (treasure, outlook) in game.forecast.outlooks {
    figures.treasure(pen, Treasure { ..treasure, fate: :buried }, seconds)
    plan.outlook(pen, treasure, outlook)
  }

  plan.arrow(pen, game.throw)
  figures.drop(pen, game.throw.hand(), reach_for(game.level.planet.units), seconds)
}

fn paint_dig(pen: Pen, dig: Dig, seconds: F64) {
  for treasure in dig.treasures { figures.treasure(pen, treasure, seconds) }
  if dig.phase == :falling {
    figures.wake(pen, dig.trail)
    figures.drop(pen, dig.flight.position, dig.drop.disc().reach, seconds)
  }
}
