// The map is drawn on a sheet of 1200 by 800 units, whatever its size on the screen. These are the
// strokes that all of its layers share.
import browser
import math { tau }
import ../rules/space { Point, whole }

pub const width = 1200.0
pub const height = 800.0
pub const meters_a_unit = 75.0

pub const ink = "#2b3226"
pub const paper = "#fffcf2"
pub const sans = "-apple-system, 'Segoe UI', Roboto, 'Liberation Sans', sans-serif"
pub const serif = "'Iowan Old Style', Palatino, Georgia, 'Liberation Serif', serif"

pub type Pen = CanvasRenderingContext2D

pub data Spot { x: F64 = 0.0, y: F64 = 0.0 }
pub Spot is vector

pub fn spot_of(at: Point) -> Spot { Spot { x: F64(at.x), y: F64(at.y) } / meters_a_unit }

pub fn Spot.point(self) -> Point {
  Point { x: whole(@x * meters_a_unit), y: whole(@y * meters_a_unit) }
}

pub fn Spot.shifted(self, right: F64, down: F64) -> Spot { Spot { x: @x + right, y: @y + down } }

pub fn Spot.distance_to(self, other: Spot) -> F64 { (other.x - @x).hypot(other.y - @y) }
pub fn Spot.is_on_sheet(self) -> Bool { 0.0 <= @x <= width and 0.0 <= @y <= height }

pub fn Spot.nearest_on_sheet(self, inset: F64 = 0.0) -> Spot {
  Spot { x: @x.clamp(inset, width - inset), y: @y.clamp(inset, height - inset) }
}

pub fn circle(pen: Pen, middle: Spot, radius: F64) {
  pen.begin_path()
  pen.arc(middle.x, middle.y, radius, 0, tau)
}

pub fn path(pen: Pen, spots: [Spot]) {
  pen.begin_path()
  for spot in spots { pen.line_to(spot.x, spot.y) }
}

pub fn fill(pen: Pen, color: Str) {
  pen.fill_style = color
  pen.fill()
}

pub fn stroke(pen: Pen, color: Str, thickness: F64, dashes: [F64] = []) {
  pen.stroke_style = color
  pen.line_width = thickness
  pen.line_join = :round
  pen.line_cap = :round
  pen.set_line_dash(dashes)
  pen.stroke()
  pen.set_line_dash([])
}

// Centered text with a pale rim, which keeps it readable on any ground.
pub fn caption(pen: Pen, text: Str, at: Spot, font: Str, color: Str = ink) {
  pen.font = font
  pen.text_align = :center
  pen.text_baseline = :middle
  pen.line_join = :round
  pen.line_width = 3
  pen.stroke_style = "rgb(240 240 210 / 0.7)"
  pen.stroke_text(text, at.x, at.y)
  pen.fill_style = color
  pen.fill_text(text, at.x, at.y)
}

// Draws a symbol with its origin at a spot, and leaves the pen as it was.
pub fn stamp(pen: Pen, at: Spot, draw: fn(), size: F64 = 1.0, angle: F64 = 0.0) {
  pen.save()
  pen.translate(at.x, at.y)
  pen.scale(size, size)
  pen.rotate(angle)
  draw()
  pen.restore()
}

pub fn faintly(pen: Pen, opacity: F64, draw: fn()) {
  pen.save()
  pen.global_alpha = pen.global_alpha * opacity.clamp(0.0, 1.0)
  draw()
  pen.restore()
}

// On a small screen, symbols and words are drawn larger on the sheet, so that they can be read.
pub fn symbol_size(screen_width: F64) -> F64 { (width / max(screen_width, 300.0)).pow(0.72) }

// Symbols this large leave no room for minor names.
pub const crowded_size = 1.6

// Wipes the canvas, gives it a pixel for each of the screen's, and scales it to these units.
pub fn begin_frame(pen: Pen, units_wide: F64, units_high: F64) {
  canvas = pen.canvas
  scale = F64(canvas.client_width) * min(window.device_pixel_ratio, 2.0) / units_wide
  if canvas.width != whole(units_wide * scale) or canvas.height != whole(units_high * scale) {
    canvas.width = whole(units_wide * scale)
    canvas.height = whole(units_high * scale)
  }

  pen.set_transform(scale, 0, 0, scale, 0, 0)
  pen.clear_rect(0, 0, units_wide + 1.0, units_high + 1.0)
}

// A label above a spot, which moves as much as it must to stay on the sheet.
pub fn bubble(pen: Pen, text: Str, about: Spot, color: Str, size: F64, lift: F64 = 46.0) {
  pen.font = "bold 13px {sans}"
  half = pen.measure_text(text).width / 2.0 + 9.0
  x = min(max(about.x, half * size), width - half * size)
  y = if about.y < (lift + 14.0) * size { about.y + lift * size } else { about.y - lift * size }
  stamp(pen, Spot { x, y }, () => {
    pen.begin_path()
    pen.round_rect(-half, -12, 2.0 * half, 24, 6)
    fill(pen, color)
    pen.text_align = :center
    pen.text_baseline = :middle
    pen.fill_style = "white"
    pen.fill_text(text, 0, 0.5)
  }, size: size)
}
