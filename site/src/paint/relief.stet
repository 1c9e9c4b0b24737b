// The shape of the land, drawn from the same samples that the gliders fly over.
import browser
import ../rules/space { Point, blend, meter }
import ../rules/terrain { Terrain }
import ./sheet { Pen, Spot, spot_of, stroke }

data Tint { meters: F64, color: [F64; 3] }

const tints = [
  Tint { meters: 50.0, color: [142.0, 178.0, 128.0] },
  Tint { meters: 220.0, color: [170.0, 190.0, 134.0] },
  Tint { meters: 420.0, color: [190.0, 184.0, 132.0] },
  Tint { meters: 720.0, color: [186.0, 160.0, 122.0] },
  Tint { meters: 1100.0, color: [200.0, 188.0, 172.0] },
]

// Paints a pixel for each sample, and stretches the picture over the sheet.
pub fn shade(pen: Pen, terrain: Terrain) {
  picture = OffscreenCanvas(terrain.columns, terrain.rows)
  small_pen = picture.get_context("2d") else return
  pixels = ImageData(terrain.columns, terrain.rows)
  pixels.data.update((edit bytes) => {
    for i in 0..bytes.size / 4 {
      (column, row) = (i % terrain.columns, i / terrain.columns)
      color = tint(F64(terrain.sample(column, row) / meter))
      light = sunlight(terrain, column, row)
      for channel in 0..3 {
        bytes[4 * i + channel] = u8((color[channel] * light).to_int_clamped(0, 255))
      }

      bytes[4 * i + 3] = 255
    }
  })

  small_pen.put_image_data(pixels, 0, 0)
  pen.image_smoothing_quality = :high
  pen.draw_image(
    picture,
    0.5,
    0.5,
    terrain.columns - 1,
    terrain.rows - 1,
    0,
    0,
    sheet.width,
    sheet.height,
  )
}

fn tint(meters: F64) -> [F64; 3] {
  above = (tints.find_where(band => band.meters > meters) else tints.size).clamp(1, tints.size - 1)
  (low, high) = (tints[above - 1], tints[above])
  share = (meters - low.meters) / (high.meters - low.meters)
  var color = low.color
  for channel in 0..3 {
    color[channel] = blend(low.color[channel], high.color[channel], share)
  }

  color
}

// Slopes that face the top left are brighter than level ground, as on a printed map.
fn sunlight(terrain: Terrain, column: Int, row: Int) -> F64 {
  near = terrain.sample(max(column - 1, 0), max(row - 1, 0))
  far = terrain.sample(min(column + 1, terrain.columns - 1), min(row + 1, terrain.rows - 1))
  rise = (F64(far - near) / F64(170 * meter)).tanh()
  1.0 + rise * if rise > 0.0 { 0.17 } else { 0.36 }
}

// A line for every 100 m on the hills.
pub fn contours(pen: Pen, terrain: Terrain) {
  pen.begin_path()
  for row in 1..terrain.rows {
    for column in 1..terrain.columns { contours_in_square(pen, terrain, column, row) }
  }

  stroke(pen, "rgb(96 62 34 / 0.3)", 0.5)
}

fn contours_in_square(pen: Pen, terrain: Terrain, right: Int, bottom: Int) {
  corners = [(right - 1, bottom - 1), (right, bottom - 1), (right, bottom), (right - 1, bottom)]
  heights = corners.map(((column, row)) => terrain.sample(column, row))
  for level in 300 * meter..=(heights.max() else 0) by 100 * meter {
    spots =
      corners.map(((column, row)) => spot_of(Point { x: column, y: row }) * F64(terrain.spacing))
    var is_pen_down = false
    for from in 0..4 {
      to = (from + 1) % 4
      if (heights[from] < level) == (heights[to] < level) { continue }
      share = F64(level - heights[from]) / F64(heights[to] - heights[from])
      crossing = spots[from] + (spots[to] - spots[from]) * share
      if is_pen_down {
        pen.line_to(crossing.x, crossing.y)
      } else {
        pen.move_to(crossing.x, crossing.y)
      }

      is_pen_down = not is_pen_down
    }
  }
}
