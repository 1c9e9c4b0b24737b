// Places and heights. They're whole numbers, so a glide that's worked out ahead of time comes out
// exactly the same when it's flown.

// Time passes in ticks of this many seconds.
pub const tick_seconds = 4
pub const ticks_a_minute = 60 / tick_seconds

// Heights are in centimeters, so 150 m is written as `150 * meter`.
pub const meter = 100

// Meters east and south of the map's top left corner.
pub data Point { x: Int, y: Int }

// A place in the air, with its height above the sea.
pub data Fix { at: Point, height: Int }

pub fn whole(number: F64) -> Int { number.round().to_int_clamped() }

// The number that's a share of the way between two others, and never beyond either.
pub fn blend(from: F64, to: F64, share: F64) -> F64 { from + (to - from) * share.clamp(0.0, 1.0) }

pub fn km(east: F64, south: F64) -> Point {
  Point { x: whole(east * 1000.0), y: whole(south * 1000.0) }
}

pub fn Point.distance_to(self, other: Point) -> F64 {
  (east, south) = (F64(other.x) - F64(@x), F64(other.y) - F64(@y))
  (east * east + south * south).sqrt()
}

// It puts places in order of their distance, with no rounding.
pub fn Point.squared_distance_to(self, other: Point) -> Int {
  (east, south) = (other.x - @x, other.y - @y)
  east * east + south * south
}

pub fn Point.is_within(self, meters: Int, other: Point) -> Bool {
  (east, south) = (other.x - @x, other.y - @y)
  east * east + south * south <= meters * meters
}

// Angles are in radians, clockwise from east.
pub fn Point.angle_to(self, other: Point) -> F64 {
  (F64(other.y) - F64(@y)).atan2(F64(other.x) - F64(@x))
}

pub fn Point.toward(self, other: Point, share: F64) -> Point {
  Point {
    x: whole(blend(F64(@x), F64(other.x), share)),
    y: whole(blend(F64(@y), F64(other.y), share)),
  }
}

pub fn Point.moved(self, angle: F64, meters: F64) -> Point {
  Point { x: @x + whole(angle.cos() * meters), y: @y + whole(angle.sin() * meters) }
}

// A rectangle of the map, which includes its edges.
pub data Area { left: i32, top: i32, right: i32, bottom: i32 }

pub spec fn is_in(area: Area, at: Point) -> Bool {
  area.left <= at.x <= area.right and area.top <= at.y <= area.bottom
}
