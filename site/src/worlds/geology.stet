// Lays down a planet's rock and groundwater from a short description.
import extra/perlin
import ../rules/flight { Vector, center_of, degrees_of, planet_radius, turn_between }
import ../rules/ground { Cell, Ground }

// A ball of one rock around the center.
pub data Layer { rock: Cell, radius: F64 }

// A lens of groundwater that curves round the center. `bearing` and `span` are in degrees.
pub data Spring { bearing: F64, span: F64, radius: F64 }

pub data Geology {
  seed: u64,
  // These go from the center outward, and the rest is chalk.
  layers: List<Layer>,
  springs: List<Spring>,
  // How many cells the layers' edges wander.
  folding: F64 = 6.0,
  // From 0 to 1, how much of the chalk has lumps of clay, and how thick the veins of iron are.
  lumps: F64 = 0.0,
  veins: F64 = 0.0,
}

const spring_half_thickness = 3.2

pub fn Geology.ground(self) -> Ground { Ground(spot => @cell_at(center_of(spot))) }

fn Geology.cell_at(self, point: Vector) -> Cell {
  if point.length() > planet_radius { return :sky }
  rippled_radius = point.length() + 1.5 * @noise(1, 22.0, point)
  if @springs.any(spring => spring.holds(degrees_of(point), rippled_radius)) { return :water }
  if @noise(2, 130.0, point).abs() < 0.1 * @veins { return :iron }

  folded_radius = point.length() + @folding * @noise(3, 48.0, point)
  if @layers.first_where(layer => folded_radius < layer.radius) is some(layer) { return layer.rock }
  if @noise(4, 50.0, point) > 1.0 - @lumps { :clay } else { :chalk }
}

// A value from -1 to 1 that changes over about `scale` cells. Each channel has its own pattern.
fn Geology.noise(self, channel: u64, scale: F64, point: Vector) -> F64 {
  noise = perlin.Noise { grid_spacing: scale, seed: @seed *% 8 +% channel, octaves: 2, gain: 0.3 }
  noise.sample(point.x + 500.0, point.y + 500.0)
}

fn Spring.holds(self, bearing: F64, radius: F64) -> Bool {
  along = turn_between(@bearing, bearing) / (@span / 2.0)
  across = (radius - @radius) / spring_half_thickness
  along * along + across * across < 1.0
}
