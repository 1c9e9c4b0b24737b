// The height of the ground, from a grid of samples.
import ./space { Point }

pub type Terrain {
  pub readonly spacing: Int,
  pub readonly columns: Int,
  pub readonly rows: Int,
  samples: List<Int>,
}

// Samples `height_at` every `spacing` meters, from the origin to `corner`.
pub fn Terrain.survey(corner: Point, spacing: Int, height_at: fn(Point) -> Int) -> Terrain {
  require 0 < spacing <= min(corner.x, corner.y)

  (columns, rows) = (corner.x / spacing + 1, corner.y / spacing + 1)
  samples = List.filled_by(columns * rows, i => {
    height_at(Point { x: i % columns * spacing, y: i / columns * spacing })
  })

  Terrain { spacing, columns, rows, samples }
}

// The map's bottom right corner.
pub fn Terrain.corner(self) -> Point {
  Point { x: (@columns - 1) * @spacing, y: (@rows - 1) * @spacing }
}

pub fn Terrain.sample(self, column: Int, row: Int) -> Int { @samples[row * @columns + column] }

// The ground slopes evenly between samples, and goes on level beyond the map's edges.
pub fn Terrain.height_at(self, at: Point) -> Int {
  x = at.x.clamp(0, (@columns - 1) * @spacing)
  y = at.y.clamp(0, (@rows - 1) * @spacing)
  column = min(x / @spacing, @columns - 2)
  row = min(y / @spacing, @rows - 2)
  east = x - column * @spacing
  south = y - row * @spacing
  upper = @sample(column, row) * (@spacing - east) + @sample(column + 1, row) * east
  lower = @sample(column, row + 1) * (@spacing - east) + @sample(column + 1, row + 1) * east
  (upper * (@spacing - south) + lower * south) / (@spacing * @spacing)
}
