// The height of the ground, from a grid of samples.
import ./space { Point, blend, whole }

pub type Terrain {
  pub readonly spacing: Int,
  pub readonly columns: Int,
  pub readonly rows: Int,
  samples: List<Int>,
}
  claim @spacing > 0 and @columns >= 2 and @rows >= 2 and @samples.size == @columns * @rows

// Samples `height_at` every `spacing` meters, from the origin to `corner`.
pub fn Terrain.survey(corner: Point, spacing: Int, height_at: fn(Point) -> Int) -> Terrain {
  require 0 < spacing <= min(corner.x, corner.y)

  (columns, rows) = (corner.x / spacing + 1, corner.y / spacing + 1)
  samples = List.filled_by(columns * rows, i => {
    height_at(Point { x: i % columns * spacing, y: i / columns * spacing })
  })

  Terrain { spacing, columns, rows, samples }
}

// The map's bottom right corner.
pub fn Terrain.corner(self) -> Point {
  Point { x: (@columns - 1) * @spacing, y: (@rows - 1) * @spacing }
}

pub fn Terrain.sample(self, column: Int, row: Int) -> Int { @samples[row * @columns + column] }

// The ground slopes evenly between samples, and goes on level beyond the map's edges.
pub fn Terrain.height_at(self, at: Point) -> Int {
  claim never panics

  (x, y) = (F64(at.x) / F64(@spacing), F64(at.y) / F64(@spacing))
  (column, row) = (x.to_int_clamped(0, @columns - 2), y.to_int_clamped(0, @rows - 2))
  upper = blend(F64(@sample(column, row)), F64(@sample(column + 1, row)), x - F64(column))
  lower = blend(F64(@sample(column, row + 1)), F64(@sample(column + 1, row + 1)), x - F64(column))
  whole(blend(upper, lower, y - F64(row)))
}
