// Small grounds for tests, drawn as text with the top left corner at (0, 0).
import ./grid { Spot }
import ./ground { Cell, Ground }

table symbol(cell: Cell) -> Str {
  :sky    => "^"
  :hollow => "."
  :water  => "~"
  :chalk  => "#"
  :clay   => "c"
  :iron   => "I"
}

// Whatever lies outside the drawing is chalk.
pub fn sketch(drawing: Str) -> Ground {
  rows = drawing.lines()
  Ground(spot => {
    byte = rows.get(spot.y)?.bytes.get(spot.x) else '#'
    Cell.all.first_where(cell => symbol(cell)[0] == byte) else panic("unknown symbol")
  })
}

pub fn draw(ground: Ground, columns: Int, rows: Int) -> Text {
  var lines = List<Text>()
  for y in 0..rows {
    lines.push(List.filled_by(columns, x => symbol(ground.at(Spot { x, y }))).join(""))
  }

  lines.join("\n")
}
