// The height of the ground, from a grid of samples.
import ./rounding { ratio }
import ./space { Area, Point, blend, is_in, whole }

// In meters. The limit only lets a proof bound the rounding of floats.
pub type Spacing = Int where 0 < it <= 1_000_000_000

pub type Terrain {
  pub readonly spacing: Spacing,
  pub readonly columns: Int,
  pub readonly rows: Int,
  samples: List<i32>,
}
  claim @spacing > 0 and @columns >= 2 and @rows >= 2 and @samples.size == @columns * @rows

// Samples `height_at` every `spacing` meters, from the origin to `corner`.
pub fn Terrain.survey(corner: Point, spacing: Spacing, height_at: fn(Point) -> Int) -> Terrain {
  require 0 < spacing <= min(corner.x, corner.y)

  (columns, rows) = (corner.x / spacing + 1, corner.y / spacing + 1)
  samples = List.filled_by(columns * rows, i => {
    i32(height_at(Point { x: i % columns * spacing, y: i / columns * spacing }))
  })

  Terrain { spacing, columns, rows, samples }
}

// The map's bottom right corner.
pub fn Terrain.corner(self) -> Point {
  Point { x: (@columns - 1) * @spacing, y: (@rows - 1) * @spacing }
}

pub fn Terrain.sample(self, column: Int, row: Int) -> i32 { @samples[row * @columns + column] }

// The ground slopes evenly between samples, and goes on level beyond the map's edges.
pub fn Terrain.height_at(self, at: Point) -> Int {
  claim never panics

  (x, y) = (F64(at.x) / F64(@spacing), F64(at.y) / F64(@spacing))
  (column, row) = (x.to_int_clamped(0, @columns - 2), y.to_int_clamped(0, @rows - 2))
  upper = blend(F64(@sample(column, row)), F64(@sample(column + 1, row)), x - F64(column))
  lower = blend(F64(@sample(column, row + 1)), F64(@sample(column + 1, row + 1)), x - F64(column))
  whole(blend(upper, lower, y - F64(row)))
}

// Together these give the top left of the four samples that a place lies between.
fn Terrain.column_at(self, x: Int) -> Int { ratio(x, @spacing).to_int_clamped(0, @columns - 2) }
fn Terrain.row_at(self, y: Int) -> Int { ratio(y, @spacing).to_int_clamped(0, @rows - 2) }

// No ground in the area is higher than this.
pub fn Terrain.ceiling(self, area: Area) -> Int {
  claim every at: Point {
    if is_in(area, at) { @height_at(at) <= result }
  }

  (left, right) = (@column_at(area.left), @column_at(area.right) + 1)
  (top, bottom) = (@row_at(area.top), @row_at(area.bottom) + 1)
  var highest = @sample(left, top)
  for row in top..=bottom {
    invariant every y in top..row {
      every x in left..=right { is_at_most(self, x, y, highest) }
    }

    for column in left..=right {
      invariant every y in top..row {
        every x in left..=right { is_at_most(self, x, y, highest) }
      }

      invariant every x in left..column { is_at_most(self, x, row, highest) }

      highest = max(highest, @sample(column, row))
    }
  }

  prove every at: Point {
    if is_in(area, at) { @height_at(at) <= highest }
  } by {
    rounding.divides_in_order(area.left, i32(at.x), i32(@spacing), @columns - 2)
    rounding.divides_in_order(i32(at.x), area.right, i32(@spacing), @columns - 2)
    rounding.divides_in_order(area.top, i32(at.y), i32(@spacing), @rows - 2)
    rounding.divides_in_order(i32(at.y), area.bottom, i32(@spacing), @rows - 2)
    has_no_bumps(self, at, highest)
  }

  highest
}

spec fn is_at_most(terrain: Terrain, column: Int, row: Int, height: Int) -> Bool {
  terrain.samples.get(row * terrain.columns + column) is some(sample) and sample <= height
}

// The ground is no higher than the four samples round it.
proof fn has_no_bumps(terrain: Terrain, at: Point, height: Int) {
  spec column = terrain.column_at(at.x)
  spec row = terrain.row_at(at.y)

  require i32.of(at.x) is not none, i32.of(at.y) is not none
  require is_at_most(terrain, column, row, height), is_at_most(terrain, column + 1, row, height)
  require is_at_most(terrain, column, row + 1, height)
  require is_at_most(terrain, column + 1, row + 1, height)

  claim terrain.height_at(at) <= height

  rounding.stays_under_corners(
    terrain.sample(column, row),
    terrain.sample(column + 1, row),
    terrain.sample(column, row + 1),
    terrain.sample(column + 1, row + 1),
    ratio(at.x, terrain.spacing) - F64(column),
    ratio(at.y, terrain.spacing) - F64(row),
  )
}
