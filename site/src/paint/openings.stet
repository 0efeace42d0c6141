// Paints the caves, the tunnels and the water in them. Paint builds up on this canvas, so each
// frame adds only the cells that have changed.
import browser
import vectors { vec2 }
import ../rules/flight { center_of, planet_radius }
import ../rules/grid { Spot }
import ../rules/ground { Cell, Ground }
import ./pen { Pen, radial, scatter, trace_circle, wipe }

const center = vec2(0.0, 0.0)

// A cell at the surface is painted larger, to cover the turf, so that a tunnel's mouth looks open.
const mouth_radius = 1.5

// Brings the canvas from showing one ground to showing another.
pub fn repaint(pen: Pen, shown: Ground, ground: Ground) {
  changed = ground.differences_from(shown)
  if changed.is_empty() { return }

  // Rock never comes back and water never drains during a dig, so either means a fresh start.
  if changed.any(spot => ground.at(spot).is_rock() or shown.at(spot) == :water) {
    wipe(pen)
    paint_cells(pen, ground, ground.differences_from(solid()))
  } else {
    paint_cells(pen, ground, changed)
  }
}

// What an empty canvas shows.
pub fn solid() -> Ground { Ground(_ => :chalk) }

fn paint_cells(pen: Pen, ground: Ground, spots: [Spot]) {
  hollows = spots.filter(spot => ground.at(spot) == :hollow)
  flooded = spots.filter(spot => ground.at(spot) == :water)

  pen.fill_style = "#1b1424"
  stamp(pen, hollows, 0.85)
  stamp(pen, hollows.filter(spot => ground.is_at_surface(spot)), mouth_radius)
  pen.fill_style =
    radial(pen, center, planet_radius, [(0.0, "#1450b4"), (0.6, "#1c86d8"), (1.0, "#3cc0ee")])
  stamp(pen, flooded, 0.9)
  stamp(pen, flooded.filter(spot => ground.is_at_surface(spot)), mouth_radius)

  // The scorched edge goes underneath, so that it never crosses an older tunnel.
  pen.global_composite_operation = :destination_over
  pen.fill_style = "#3a2a2e"
  stamp(pen, hollows + flooded, 1.35)
  pen.global_composite_operation = :source_over
}

// Fills a small circle for each cell, with the current fill style.
fn stamp(pen: Pen, spots: [Spot], radius: F64) {
  for spot in spots {
    pen.begin_path()
    trace_circle(pen, center_of(spot), radius + 0.15 * scatter(spot, 5))
    pen.fill()
  }
}
