// The lines that go with each pilot: their task, their reach and their track.
import browser
import ../club/vale
import ../rules/day { Sample }
import ../rules/forecast { Forecast }
import ../rules/space { Point }
import ../rules/task { Task, TurningPoint, zone_radius }
import ../words { Label }
import ./sheet {
  Pen, Spot, caption, circle, faintly, fill, paper, path, sans, spot_of, stamp, stroke,
}

// For the selected pilot, all the ground that's out of reach is in shade.
pub fn reach(pen: Pen, outline: [Point], color: Str, is_selected: Bool, size: F64) {
  if outline.is_empty() { return }
  corners = outline.map(spot_of)
  if is_selected {
    path(pen, corners)
    pen.rect(0, 0, sheet.width, sheet.height)
    pen.fill_style = "rgb(24 44 56 / 0.2)"
    pen.fill(fill_rule: :evenodd)
  }

  path(pen, corners)
  pen.close_path()
  if is_selected {
    stroke(pen, "rgb(255 255 255 / 0.6)", 4.5 * size)
    stroke(pen, color, 2.2 * size)
  } else {
    faintly(pen, 0.85, () => stroke(pen, color, 1.4 * size))
  }
}

// The legs of a task that are still to be flown.
pub fn course(pen: Pen, task: Task, color: Str) {
  path(pen, task.course(vale.home.at)[task.rounded.size..].map(spot_of))
  faintly(pen, 0.2, () => stroke(pen, color, 7.0))
}

// The zone that counts next stands out.
pub fn turning_points(pen: Pen, task: Task, color: Str, size: F64) {
  for i, point in task.points {
    zone(pen, point, color, size, is_next: i == task.rounded.size)
    number = if i < task.rounded.size { "✓" } else { "{i + 1}" }
    stamp(pen, spot_of(point.at), () => {
      caption(pen, number, Spot { y: 1.0 }, "bold 16px {sans}", color: color)
    }, size: size)
  }
}

// It's drawn at its real size.
pub fn zone(pen: Pen, point: TurningPoint, color: Str, size: F64, is_next: Bool = false) {
  radius = F64(zone_radius) / sheet.meters_a_unit
  circle(pen, spot_of(point.at), radius)
  faintly(pen, if is_next { 0.85 } else { 0.4 }, () => fill(pen, paper))
  stroke(pen, color, if is_next { 3.0 } else { 1.2 })
  stamp(pen, spot_of(point.at), () => {
    caption(pen, point.name, Spot { y: -radius / size - 11.0 }, "bold 13px {sans}")
  }, size: size)
}

pub fn track(pen: Pen, samples: [Sample], color: Str, thickness: F64) {
  path(pen, samples.map(sample => spot_of(sample.fix.at)))
  stroke(pen, color, thickness)
}

// Dots along the way ahead, which end in a cross if that's where the margin runs out.
pub fn dots(pen: Pen, forecast: Forecast, color: Str, size: F64) {
  // Drawing from the far end keeps the dots still while the glider moves.
  path(pen, forecast.track.reversed().map(fix => spot_of(fix.at)))
  stroke(pen, color, 2.8 * size, dashes: [0.1, 7.0 * size])
  if forecast.is_diversion() {
    stamp(pen, spot_of(forecast.end().at), () => cross(pen, color), size: size)
  }
}

fn cross(pen: Pen, color: Str) {
  path(pen, [Spot { x: -5.0, y: -5.0 }, Spot { x: 5.0, y: 5.0 }])
  pen.move_to(-5, 5)
  pen.line_to(5, -5)
  stroke(pen, "white", 6.0)
  stroke(pen, color, 3.0)
}

// A line from a glider to where it's being sent.
pub fn aim_line(pen: Pen, from: Point, to: Point, size: F64) {
  path(pen, [spot_of(from), spot_of(to)])
  stroke(pen, "rgb(255 255 255 / 0.85)", 6.0 * size)
}

// A ring round that place, with what would come of going there.
pub fn aim_ring(pen: Pen, at: Spot, label: Label, size: F64) {
  color = if label.is_good { "#1f5c36" } else { "#b93400" }
  circle(pen, at, 28.0 * size.sqrt())
  stroke(pen, "white", 5.0 * size)
  stroke(pen, color, 2.5 * size)
  sheet.bubble(pen, label.text, at, color, size)
}
