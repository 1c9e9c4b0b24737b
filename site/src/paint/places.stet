// The places to land. Those that the selected pilot can reach are lit in green.
import browser
import ../rules/world { Field }
import ./sheet { Pen, Spot, caption, circle, fill, ink, paper, path, serif, spot_of, stamp, stroke }

pub fn field(pen: Pen, field: Field, is_in_reach: Bool, size: F64) {
  color = if is_in_reach { "#8dff70" } else { paper }
  stamp(pen, spot_of(field.at), () => {
    match field.kind {
      :farm => farm(pen, color)
      :airstrip => airfield(pen, color, 8.0, [0.5])
      :home => airfield(pen, color, 13.0, [-0.35, 1.1])
    }

    if field.kind == :home {
      caption(pen, field.name, Spot { y: 24.0 }, "bold 14px {serif}")
    } else if size < sheet.crowded_size {
      caption(pen, field.name, Spot { y: 18.0 }, "italic 12px {serif}")
    }
  }, size: size)
}

fn farm(pen: Pen, color: Str) {
  pen.begin_path()
  pen.rect(-6, -5, 12, 10)
  fill(pen, color)
  stroke(pen, ink, 1.2)
  for y in [-1.7, 1.7] {
    path(pen, [Spot { x: -3.5, y }, Spot { x: 3.5, y }])
    stroke(pen, ink, 0.6)
  }
}

fn airfield(pen: Pen, color: Str, radius: F64, runways: [F64]) {
  circle(pen, Spot {}, radius)
  fill(pen, color)
  stroke(pen, ink, 1.5)
  for angle in runways {
    end = Spot { x: angle.cos(), y: angle.sin() } * (radius - 4.0)
    path(pen, [end * -1.0, end])
    stroke(pen, ink, 2.6)
  }
}
