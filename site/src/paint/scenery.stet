// The trees on the planet and the clouds above it.
import browser
import vectors { vec2 }
import ../rules/dig { ticks_per_second }
import ../rules/flight { bearing, nearest_spot, planet_radius }
import ../rules/grid { Spot }
import ../rules/ground { Ground }
import ./pen { Pen, fill_circle, scatter, trace_circle }

// A tree stands only while there's rock under it.
pub fn trees(pen: Pen, ground: Ground, hue: Int) {
  for degrees in 0..360 by 6 {
    luck = scatter(Spot { x: degrees, y: hue }, 0)
    root = nearest_spot(bearing(F64(degrees)) * (planet_radius - 1.0))
    if luck > 0.36 or not ground.at(root).is_rock() { continue }

    pen.save()
    pen.rotate(F64(degrees).to_radians())
    pen.translate(0, -planet_radius - 0.4)
    pen.scale(0.6 + 1.5 * luck, 0.6 + 1.5 * luck)
    tree(pen, hue)
    pen.restore()
  }
}

fn tree(pen: Pen, hue: Int) {
  pen.fill_style = "#7a5238"
  pen.fill_rect(-0.35, -3, 0.7, 3)
  fill_circle(pen, vec2(-1.0, -3.3), 1.5, "hsl({hue} 42% 36%)")
  fill_circle(pen, vec2(1.1, -3.4), 1.5, "hsl({hue} 44% 42%)")
  fill_circle(pen, vec2(0.0, -4.8), 1.7, "hsl({hue} 48% 50%)")
}

// The clouds lag behind the turning planet, which shows how fast it spins and which way.
pub fn clouds(pen: Pen, spin: F64, seconds: F64) {
  pen.fill_style = "rgb(200 220 255 / 0.5)"
  for (start, height) in [(0.9, 19.0), (2.4, 15.0), (3.5, 20.0), (5.1, 17.0)] {
    pen.save()
    pen.rotate(start - 0.3 * spin * F64(ticks_per_second) * seconds)
    pen.translate(0, -planet_radius - height)
    pen.begin_path()
    for (x, y, radius) in [(-5.0, 0.7, 1.8), (-2.0, -0.4, 2.8), (1.8, 0.0, 2.4), (4.8, 0.8, 1.6)] {
      trace_circle(pen, vec2(x, y), radius)
    }

    pen.fill()
    pen.restore()
  }
}
