// Paints the chemist, her drop and the treasures.
import browser
import vectors { vec2 }
import ../rules/flight { Throw, Vector, center_of, planet_radius }
import ../rules/grid { Reach }
import ../rules/treasure { Kind, Treasure }
import ./art { Shape }
import ./pen { Pen, fill_circle, fill_glow }

// How far a disc of cells looks to extend.
pub fn radius_of(reach: Reach) -> F64 { F64(reach).sqrt() + 0.4 }

// She stands to one side of her hand, so as not to fall down the hole.
pub fn chemist(pen: Pen, throw: Throw) {
  facing = if throw.angle < 0 { -1.0 } else { 1.0 }
  pen.save()
  pen.rotate(F64(throw.stand).to_radians())
  pen.translate(-10.4 * facing, -planet_radius)
  pen.scale(0.26 * facing, 0.26)
  fill_shapes(pen, art.chemist)
  pen.restore()
}

pub fn drop(pen: Pen, position: Vector, reach: Reach, seconds: F64) {
  radius = radius_of(reach)
  fill_glow(pen, position, radius * 2.0 + 5.0 + (seconds * 5.0).sin() * 0.6, [
    (0.25, "rgb(182 255 92 / 0.55)"),
    (1.0, "rgb(182 255 92 / 0)"),
  ])

  fill_circle(pen, position, radius, "#6fd62a")
  fill_circle(pen, position - vec2(0.08, 0.1) * radius, radius * 0.84, "#b6ff5c")
  fill_circle(pen, position - vec2(0.33, 0.38) * radius, radius * 0.24, "#fbffe9")
}

// A route turns only at right angles, so a rising treasure is drawn at the mean of nearby steps.
pub fn position_of(treasure: Treasure) -> Vector {
  :rising(route, step) = treasure.fate else return center_of(treasure.spot())
  spread = min(3, min(step, route.size - 1 - step))
  var sum = vec2(0.0, 0.0)
  for spot in route[step - spread..step + spread + 1] { sum = sum + center_of(spot) }
  sum / F64(2 * spread + 1)
}

pub fn jewel(pen: Pen, kind: Kind, position: Vector, seconds: F64, zoom: F64 = 1.0) {
  radius = radius_of(kind.reach) * zoom
  hue = art.glow_hue(kind)
  fill_glow(pen, position, radius + 4.5 + 0.7 * (seconds * 2.0 + F64(hue)).sin(), [
    (0.2, "hsl({hue} 100% 75% / 0.55)"),
    (1.0, "hsl({hue} 100% 70% / 0)"),
  ])

  pen.save()
  pen.translate(position.x, position.y)
  pen.scale(radius / 10.0, radius / 10.0)
  fill_shapes(pen, art.treasure(kind))
  pen.restore()
}

// A treasure's number, if it has one, on a tag above and to the right of it.
pub fn number_tag(pen: Pen, treasure: Treasure, position: Vector, all: [Treasure]) {
  number = treasure.number_among(all) else return
  center = position + vec2(0.7, -0.7) * (radius_of(treasure.kind.reach) + 4.6)
  fill_circle(pen, center, 3.7, "#1b1424")
  fill_circle(pen, center, 3.3, "#ffffff")

  // A browser may refuse a font that's only a few pixels high, so this one is scaled down.
  pen.save()
  pen.translate(center.x, center.y)
  pen.scale(0.1, 0.1)
  pen.font = "bold 60px sans-serif"
  pen.text_align = :center
  pen.fill_style = "#1b1424"
  pen.fill_text("{number}", 0, 21)
  pen.restore()
}

fn fill_shapes(pen: Pen, shapes: [Shape]) {
  for shape in shapes {
    pen.fill_style = shape.color
    pen.fill(Path2D(shape.path), :nonzero)
  }
}
