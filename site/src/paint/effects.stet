// Fizz, spray and sparks. None of it has any state: each speck is worked out afresh from the time.
import browser
import math
import vectors { vec2 }
import ../rules/dig { Dig, Mark }
import ../rules/flight { Vector, bearing, center_of, nearest_spot, planet_radius }
import ../rules/grid { Spot }
import ../rules/ground { Cell, Ground }
import ./figures { radius_of }
import ./pen { Pen, fill_circle, scatter }

fn chance(number: Int, salt: Int) -> F64 { scatter(Spot { x: number, y: salt }, 0) }

// The tunnel just behind the drop is still wet with it, and glows.
pub fn wake(pen: Pen, trail: [Mark]) {
  for age in 0..120 by 2 {
    mark = trail.get(trail.size - 1 - age) else break
    fill_circle(
      pen,
      mark.position,
      radius_of(mark.reach) * (1.0 - F64(age) / 130.0),
      "rgb(160 245 70 / 0.13)",
    )
  }
}

table dust_color(cell: Cell) -> Str {
  :chalk => "#fffaf0"
  :clay  => "#ffa070"
  :iron  => "#ffe9a0"
  else   => "#c8ff7a"
}

// Specks fly off the drop, in the color of the rock that it's passing.
pub fn fizz(pen: Pen, dig: Dig) {
  for tick in max(dig.trail.size - 100, 0)..dig.trail.size {
    if tick % 2 == 1 { continue }
    mark = dig.trail[tick]
    (share, outward) = (F64(dig.trail.size - tick) / 100.0, bearing(360.0 * chance(tick, 1)))
    wall = dig.ground.at(nearest_spot(mark.position + outward * (radius_of(mark.reach) + 1.5)))
    position = mark.position + outward * (radius_of(mark.reach) + 7.0 * share * chance(tick, 2))
    fill_circle(pen, position, 0.75 * (1.0 - share), dust_color(wall))
  }
}

// A ring and a shower of sparks, which are over a second after they began.
pub fn burst(pen: Pen, center: Vector, age: F64, hue: Int) {
  if age >= 1.0 { return }
  spread = 1.0 - (1.0 - age).powi(3)
  pen.stroke_style = "hsl({hue} 100% 80% / {1.0 - age})"
  pen.line_width = 1.2 * (1.0 - age)
  pen.begin_path()
  pen.arc(center.x, center.y, 13.0 * spread, 0, math.tau)
  pen.stroke()
  for spark in 0..22 {
    position =
      center + bearing(360.0 * chance(spark, hue)) * (spread * (5.0 + 13.0 * chance(spark, 3)))
    fill_circle(
      pen,
      position,
      1.0 - age,
      "hsl({hue} 100% {(60.0 + 35.0 * chance(spark, 4)).round()}%)",
    )
  }
}

// Glints come and go wherever there's water.
pub fn glints(pen: Pen, ground: Ground, seconds: F64) {
  for glint in 0..400 {
    life = seconds * 0.6 + chance(glint, 5)
    cycle = life.floor().to_int_clamped() % 1000
    spot = nearest_spot(
      vec2(chance(glint, 2 * cycle) - 0.5, chance(glint, 2 * cycle + 1) - 0.5)
        * (2.0 * planet_radius)
    )
    if ground.at(spot) != :water { continue }
    size = 0.5 * (math.pi * (life - life.floor())).sin()
    fill_circle(pen, center_of(spot), size.abs(), "rgb(215 245 255 / 0.6)")
  }
}

// Water leaps from each tunnel mouth that has flooded.
pub fn fountains(pen: Pen, ground: Ground, seconds: F64) {
  for degrees in 0..360 {
    mouth = nearest_spot(bearing(F64(degrees)) * (planet_radius - 0.5))
    if ground.at(mouth) != :water or not ground.is_at_surface(mouth) { continue }
    for droplet in 0..4 {
      flown = (seconds * 0.8 + chance(degrees, droplet)).floor_mod(1.0)
      height = 4.0 * flown * (1.0 - flown) * (2.0 + 6.0 * chance(degrees, droplet + 4))
      drift = 7.0 * flown * (chance(degrees, droplet + 8) - 0.5)
      position = bearing(F64(degrees) + drift) * (planet_radius + height)
      fill_circle(pen, position, 0.75 - 0.4 * flown, "rgb(150 225 255 / 0.85)")
    }
  }
}
