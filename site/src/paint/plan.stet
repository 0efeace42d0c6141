// Paints what the player aims by.
import browser
import ../rules/dig { Mark }
import ../rules/flight { Throw, center_of }
import ../rules/treasure { Treasure }
import ../state/aim
import ../state/forecast { Outlook }
import ./figures { radius_of }
import ./pen { Pen, fill_circle, trace_circle, trace_cross, trace_dashes }

const ticks_per_piece = 30

// A band as wide as the tunnel will be, with dots marching along it that fade where it ends.
pub fn forecast(pen: Pen, trail: [Mark], seconds: F64) {
  pen.line_cap = :butt
  pen.stroke_style = "#1b1424"
  for start in 0..trail.size by ticks_per_piece {
    pen.global_alpha = 0.3 * strength_at(start, trail.size)
    pen.line_width = 2.0 * radius_of(trail[start].reach)
    stroke_trail(pen, trail[start..min(start + ticks_per_piece + 1, trail.size)])
  }

  pen.line_cap = :round
  pen.fill_style = "#c8ff7a"
  pen.stroke_style = "#24400c"
  pen.line_width = 0.25
  for tick in (seconds * 25.0).to_int_clamped() % 10..trail.size by 10 {
    pen.global_alpha = strength_at(tick, trail.size)
    pen.begin_path()
    trace_circle(pen, trail[tick].position, 0.65)
    pen.fill()
    pen.stroke()
  }

  pen.global_alpha = 1.0
}

fn strength_at(tick: Int, ticks: Int) -> F64 { min(F64(ticks - tick) / 250.0, 1.0) }

// Where the last drop went, all the way to its end.
pub fn ghost(pen: Pen, trail: [Mark]) {
  pen.stroke_style = "rgb(70 50 150 / 0.55)"
  pen.line_width = 0.45
  stroke_trail(pen, trail)
}

pub fn stroke_trail(pen: Pen, trail: [Mark]) {
  last = trail.last() else return
  pen.begin_path()
  for tick in 0..trail.size by 3 { pen.line_to(trail[tick].position.x, trail[tick].position.y) }
  pen.line_to(last.position.x, last.position.y)
  pen.stroke()
}

table ring_color(outlook: Outlook) -> Str {
  :cracked => "#ffb020"
  :dry     => "#b266ff"
  :doomed  => "#ff4d5e"
  else     => "#8df03c"
}

// A ring for a cave that the drop will reach. It's dashed if the cave will stay dry, and has a
// cross if the drop will hit the treasure.
pub fn outlook(pen: Pen, treasure: Treasure, outlook: Outlook) {
  if outlook == :unreached { return }
  center = center_of(treasure.home)
  radius = radius_of(treasure.kind.cave_reach) + 0.8
  pen.stroke_style = ring_color(outlook)
  pen.line_width = if outlook == :dry { 1.7 } else { 1.2 }
  pen.begin_path()
  if outlook == :dry {
    trace_dashes(pen, center, radius)
  } else {
    trace_circle(pen, center, radius)
  }

  if outlook == :doomed { trace_cross(pen, center, radius) }
  pen.stroke()
}

// The throw's direction and strength, with a knob at the tip to drag.
pub fn arrow(pen: Pen, throw: Throw) {
  (tail, tip) = (throw.hand() + throw.direction() * 6.5, aim.arrow_tip(throw))
  for (color, width) in [("rgb(20 16 36 / 0.75)", 1.7), ("#ffffff", 0.8)] {
    pen.stroke_style = color
    pen.line_width = width
    pen.begin_path()
    pen.move_to(tail.x, tail.y)
    pen.line_to(tip.x, tip.y)
    pen.stroke()
  }

  fill_circle(pen, tip, 3.2, "rgb(20 16 36 / 0.75)")
  fill_circle(pen, tip, 2.7, "#ffffff")
  fill_circle(pen, tip, 1.3, "#4aa318")
}

// The ring that the chemist can be dragged along.
pub fn track(pen: Pen) {
  pen.fill_style = "rgb(255 255 255 / 0.3)"
  pen.begin_path()
  for degrees in 0..360 by 3 {
    hand = Throw { stand: degrees, angle: 0, strength: 0 }.hand()
    trace_circle(pen, hand, if degrees % 30 == 0 { 0.6 } else { 0.25 })
  }

  pen.fill()
}
