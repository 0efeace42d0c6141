// What all the painters share. They measure in cells, from the planet's center.
import browser
import math { tau }
import ../rules/flight { Vector }
import ../rules/grid { Spot }

pub type Pen = CanvasRenderingContext2D

// The picture shows this many cells each way from the center.
pub const half_view = 110.0
pub const canvas_pixels = 1320

pub fn pen_for(canvas: HTMLCanvasElement) -> Pen? {
  pen = try canvas.get_context("2d")
  middle = F64(canvas_pixels) / 2.0
  pen.set_transform(middle / half_view, 0, 0, middle / half_view, middle, middle)
  pen.line_cap = :round
  pen.line_join = :round
  pen
}

pub fn wipe(pen: Pen) {
  pen.clear_rect(-half_view, -half_view, 2.0 * half_view, 2.0 * half_view)
}

// Adds a circle to the current path.
pub fn trace_circle(pen: Pen, center: Vector, radius: F64) {
  pen.move_to(center.x + radius, center.y)
  pen.arc(center.x, center.y, radius, 0, tau)
}

// The same circle, as eight dashes.
pub fn trace_dashes(pen: Pen, center: Vector, radius: F64) {
  for dash in 0..8 {
    start = tau * F64(dash) / 8.0
    pen.move_to(center.x + radius * start.cos(), center.y + radius * start.sin())
    pen.arc(center.x, center.y, radius, start, start + tau / 18.0)
  }
}

pub fn trace_cross(pen: Pen, center: Vector, radius: F64) {
  arm = 0.7 * radius
  pen.move_to(center.x - arm, center.y - arm)
  pen.line_to(center.x + arm, center.y + arm)
  pen.move_to(center.x - arm, center.y + arm)
  pen.line_to(center.x + arm, center.y - arm)
}

pub fn fill_circle(pen: Pen, center: Vector, radius: F64, color: Str) {
  pen.fill_style = color
  pen.begin_path()
  trace_circle(pen, center, radius)
  pen.fill()
}

// A gradient whose stops are at shares of the radius.
pub fn radial(pen: Pen, center: Vector, radius: F64, stops: [(F64, Str)]) -> CanvasGradient {
  gradient = pen.create_radial_gradient(center.x, center.y, 0, center.x, center.y, radius)
  for (share, color) in stops { gradient.add_color_stop(share, color) }
  gradient
}

pub fn fill_glow(pen: Pen, center: Vector, radius: F64, stops: [(F64, Str)]) {
  pen.fill_style = radial(pen, center, radius, stops)
  pen.begin_path()
  trace_circle(pen, center, radius)
  pen.fill()
}

// A number from 0 to 1 that looks random, but is always the same for a spot and a salt.
pub fn scatter(spot: Spot, salt: Int) -> F64 {
  wave = (F64(spot.x) * 12.9898 + F64(spot.y) * 78.233 + F64(salt) * 37.719).sin() * 43758.5453
  wave - wave.floor()
}
