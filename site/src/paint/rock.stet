// Paints the untouched planet. It's done once, and the tunnels go on a canvas above it.
import browser
import vectors { vec2 }
import ../rules/flight { center_of, planet_radius }
import ../rules/grid { Spot }
import ../rules/ground { Cell, Ground, extent }
import ./pen { Pen, fill_circle, fill_glow, scatter, wipe }

const center = vec2(0.0, 0.0)

// `hue` is that of the planet's turf and air.
pub fn paint(pen: Pen, ground: Ground, hue: Int) {
  wipe(pen)
  paint_air(pen, hue)
  fill_circle(pen, center, planet_radius, "#5a4636")
  for y in -extent..=extent {
    for x in -extent..=extent {
      cell = ground.at(Spot { x, y })
      if cell.is_rock() { paint_grain(pen, Spot { x, y }, cell) }
    }
  }

  paint_shade(pen)
  paint_turf(pen, hue)
}

fn paint_air(pen: Pen, hue: Int) {
  fill_glow(pen, center, planet_radius + 25.0, [
    (0.76, "hsl({hue} 70% 72% / 0.45)"),
    (0.85, "hsl(215 85% 62% / 0.2)"),
    (1.0, "hsl(240 70% 55% / 0)"),
  ])
}

// Each cell is one grain, a little out of place and out of tone, so that no grid shows.
fn paint_grain(pen: Pen, spot: Spot, cell: Cell) {
  point = center_of(spot) + vec2(scatter(spot, 1) - 0.5, scatter(spot, 2) - 0.5) * 0.3
  speckle = scatter(spot, 3) - 0.5
  strata =
    (point.length() * 0.9 + (point.x * 0.07).sin() * 2.0 + (point.y * 0.09).sin() * 2.0).sin()
  color = match cell {
    :clay => "hsl(17 54% {(51.0 + 3.0 * strata + 3.0 * speckle).round()}%)"
    :iron if speckle > 0.46 => "hsl(215 24% 60%)"
    :iron => "hsl(220 15% {(38.0 + 9.0 * speckle).round()}%)"
    else => "hsl(40 48% {(84.0 + 1.8 * strata + 3.5 * speckle).round()}%)"
  }

  fill_circle(pen, point, 0.92, color)
}

fn paint_shade(pen: Pen) {
  fill_glow(pen, center, planet_radius + 0.5, [
    (0.0, "rgb(255 140 60 / 0.22)"),
    (0.3, "rgb(255 140 60 / 0)"),
    (0.85, "rgb(70 40 30 / 0)"),
    (1.0, "rgb(70 40 30 / 0.35)"),
  ])
}

fn paint_turf(pen: Pen, hue: Int) {
  for degrees in 0..360 {
    tuft = scatter(Spot { x: degrees, y: 0 }, 4)
    point = flight.bearing(F64(degrees)) * (planet_radius - 0.2)
    fill_circle(pen, point, 1.3 + 0.3 * tuft, "hsl({hue} 45% {(42.0 + 8.0 * tuft).round()}%)")
  }
}
