// The bottom layer of the map, which never changes and is painted once.
import browser
import math { tau }
import ../club/noise { rough, scatter, smooth }
import ../club/vale
import ../rules/space { meter }
import ../rules/terrain { Terrain }
import ./relief
import ./sheet { Pen, Spot, caption, circle, faintly, fill, path, serif, spot_of, stamp, stroke }

const crops = ["#e9dc96", "#7fae6a", "#c4d68a", "#9cc27a", "#d9c88a", "#8fb774", "#b3cc84"]
const water = "#8cc0d8"
const shore = "#5f97b5"

pub fn paint(pen: Pen, terrain: Terrain) {
  relief.shade(pen, terrain)
  farmland(pen, terrain)
  relief.contours(pen, terrain)
  woods(pen, terrain)
  river(pen)
  lake(pen)
  for ridge in vale.ridges { ridge_name(pen, ridge) }
  scale_bar(pen)
}

fn meters_at(terrain: Terrain, spot: Spot) -> F64 { F64(terrain.height_at(spot.point()) / meter) }

// A patchwork of hedged fields, which thins out on the hillsides.
fn farmland(pen: Pen, terrain: Terrain) {
  for row in -3..60 {
    for column in -3..80 {
      corners = [(0, 0), (1, 0), (1, 1), (0, 1)].map(
        ((right, down)) => hedge_corner(column + right, row + down)
      )
      crop = (scatter(F64(row), F64(column)) * F64(crops.size)).to_int_clamped(0, crops.size - 1)
      faintly(pen, min(0.34, (330.0 - meters_at(terrain, corners[0])) / 300.0), () => {
        path(pen, corners)
        fill(pen, crops[crop])
        stroke(pen, "#6b9256", 0.5)
      })
    }
  }
}

fn hedge_corner(column: Int, row: Int) -> Spot {
  (x, y) = (F64(column), F64(row))
  Spot {
    x: 16.0 * x + 7.0 * scatter(x, y) + 44.0 * smooth(x / 9.0, y / 6.0),
    y: 14.0 * y + 7.0 * scatter(y, x) + 44.0 * smooth(x / 6.0 + 30.0, y / 9.0),
  }
}

fn woods(pen: Pen, terrain: Terrain) {
  for row in 0..200 {
    for column in 0..300 {
      (x, y) = (F64(column), F64(row))
      if rough(x / 11.0 + 7.0, y / 11.0) < 0.72 { continue }
      tree = Spot { x: x + scatter(x, y), y: y + scatter(y, x) } * 4.0
      if meters_at(terrain, tree) > 450.0 { continue }
      circle(pen, tree.shifted(0.7, 0.9), 2.7)
      fill(pen, "#648f5c")
      circle(pen, tree, 2.3)
      fill(pen, "#7ba76c")
    }
  }
}

fn river(pen: Pen) {
  bends = vale.river.map(spot_of)
  pen.begin_path()
  for i in 1..bends.size {
    middle = (bends[i - 1] + bends[i]) / 2.0
    pen.quadratic_curve_to(bends[i - 1].x, bends[i - 1].y, middle.x, middle.y)
  }

  stroke(pen, shore, 4.4)
  stroke(pen, water, 3.0)
}

fn lake(pen: Pen) {
  path(pen, List.filled_by(91, step => {
    angle = tau * F64(step) / 90.0
    spot_of(vale.lake.moved(angle, 1300.0 + 3400.0 * rough(angle.cos() + 5.0, angle.sin() + 2.0)))
  }))

  fill(pen, water)
  stroke(pen, shore, 1.0)
}

// The name runs along the crest.
fn ridge_name(pen: Pen, ridge: vale.Ridge) {
  angle = ridge.crest[0].angle_to(ridge.crest[2])
  stamp(pen, spot_of(ridge.crest[1]), () => {
    pen.letter_spacing = "4px"
    pen.font = "italic 14px {serif}"
    pen.text_align = :center
    pen.fill_style = "#43291a"
    pen.fill_text(ridge.name, 0, 4)
  }, angle: angle)
}

fn scale_bar(pen: Pen) {
  left = Spot { x: 1040.0, y: 778.0 }
  right = left.shifted(10_000.0 / sheet.meters_a_unit, 0.0)
  path(pen, [left.shifted(0.0, -5.0), left, right, right.shifted(0.0, -5.0)])
  stroke(pen, sheet.ink, 1.2)
  caption(pen, "10 km", ((left + right) / 2.0).shifted(0.0, -9.0), "12px {serif}")
}
