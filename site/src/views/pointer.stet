// Aiming by dragging on the picture.
import vectors { vec2 }
import ../paint/pen { half_view }
import ../rules/flight { Throw, Vector }
import ../state/aim { Grip }
import ../state/game
import ../state/watch

data Drag { pointer: Int, grip: Grip, throw_before: Throw }

var drag: Drag? = none

pub fn press(event: PointerEvent) {
  if event.button != 0 or @drag is not none or not game.can_aim { return }
  @drag = Drag {
    pointer: event.id,
    grip: aim.grip_at(game.throw, point_of(event)),
    throw_before: game.throw,
  }

  move(event)
}

pub fn move(event: PointerEvent) {
  if @drag is some(drag) and drag.pointer == event.id {
    game.aim(aim.dragged(game.throw, drag.grip, point_of(event)))
  }
}

// The page may never hear a release, as when a menu takes it, so losing the pointer counts as one.
pub fn lift(event: PointerEvent) {
  if @drag?.pointer == event.id { @drag = none }
}

// A drag that the browser interrupts wasn't meant, so it's undone.
pub fn cancel(event: PointerEvent) {
  if @drag is some(drag) and drag.pointer == event.id { game.aim(drag.throw_before) }
  lift(event)
}

// A key can throw the drop in the middle of a drag, which ends it.
task let_go_when_thrown {
  run while watch.playback is not none

  @drag = none
}

// So does Back or Forward, or the drag would go on to change another planet's throw.
task let_go_when_planet_changes {
  restart on game.place

  @drag = none
}

fn point_of(event: PointerEvent) -> Vector {
  vec2(event.x / event.width - 0.5, event.y / event.height - 0.5) * (2.0 * half_view)
}
