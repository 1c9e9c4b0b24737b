// The outline of the ground that a glider can still reach. It's found by gliding off in every
// direction until the ground gets in the way.
import math { tau }
import ./glide { Glide, Wing, gap_at, plan }
import ./headroom { stays_clear, ticks_clear }
import ./space { Fix, Point, meter, whole }
import ./world { Field, World }

// No glider gets this far, in meters.
const horizon = 150_000.0

// Bearings are in seconds of arc, clockwise from due east.
pub const degree = 3600
const full_turn = 360 * degree

const longest_side = 1500

// How far above or below the ground a glide to the middle of a side may end.
const leeway = 50 * meter

// Where a ridge ends, the reach jumps by kilometers, and no splitting would shorten that side.
const finest_angle = degree / 2

// The furthest that the glider gets on one bearing.
pub data Corner { bearing: Int, at: Point }

pub fn outline(world: World, wing: Wing, from: Fix) -> List<Corner> {
  claim is_outline(world, wing, from, result)

  // A side may hide a hill or a gap, so it's split until it fits the ground.
  var corners = sketch(world, wing, from), done = 1
  while done < corners.size {
    invariant 1 <= done <= corners.size and is_sketch(world, wing, from, corners)

    // Every side that has been passed is finished.
    invariant every i in 1..done { is_finished(world, wing, from, corners[i - 1], corners[i]) }

    (start, end) = (corners[done - 1], corners[done])
    if end.bearing - start.bearing <= finest_angle or fits(world, wing, from, start.at, end.at) {
      done += 1
    } else {
      corner = corner_on(world, wing, from, (start.bearing + end.bearing) / 2)
      prove is_real(world, wing, from, corner)
      corners.insert(done, corner)
    }
  }

  corners
}

// Even a short side can cut through a spur, or across a gully.
fn fits(world: World, wing: Wing, from: Fix, start: Point, end: Point) -> Bool {
  if not start.is_within(longest_side, end) { return false }
  glide = plan(world.wind, wing, from, start.toward(end, 0.5))
  world.clearance(glide.after(glide.ticks)).abs() <= leeway
}

pub spec fn is_outline(world: World, wing: Wing, from: Fix, corners: [Corner]) -> Bool {
  is_sketch(world, wing, from, corners)
    and every i in 1..corners.size { is_finished(world, wing, from, corners[i - 1], corners[i]) }
}

// No side is over 1.5 km long, and a glide to its middle ends near the ground, unless the side's
// ends are within half a degree as the pilot sees them.
spec fn is_finished(world: World, wing: Wing, from: Fix, start: Corner, end: Corner) -> Bool {
  (east, south) = (end.at.x - start.at.x, end.at.y - start.at.y)
  is_short = east * east + south * south <= 1500 * 1500
  2 * (end.bearing - start.bearing) <= degree
    or (is_short and ends_near_ground(world, wing, from, start.at.toward(end.at, 0.5)))
}

spec fn ends_near_ground(world: World, wing: Wing, from: Fix, to: Point) -> Bool {
  opaque

  glide = plan(world.wind, wing, from, to)
  gap_at(world, glide, glide.ticks).abs() <= 50 * meter
}

// A corner every 15 degrees, and one toward each field.
fn sketch(world: World, wing: Wing, from: Fix) -> List<Corner> {
  claim is_sketch(world, wing, from, result)

  var corners = List.filled_by(25, i => corner_on(world, wing, from, 15 * degree * i))

  // A gap in the hills may be too narrow for those to find, and one that leads to a field matters.
  for done, field in world.fields {
    invariant goes_round(corners) and are_real(world, wing, from, corners)
    invariant every i in 0..done { has_corner(world, wing, from, world.fields[i], corners) }

    corner = corner_by(world, wing, from, field)
    corners.insert(place_for(corner.bearing, corners), corner)
  }

  corners
}

fn place_for(bearing: Int, corners: [Corner]) -> Int {
  proved require goes_round(corners) and 0 <= bearing < full_turn
  claim 0 < result < corners.size
    and corners[result - 1].bearing <= bearing < corners[result].bearing

  corners.find_where(corner => corner.bearing > bearing) else panic("the last is a full turn round")
}

// The corners go once round in order, each is where a real glide ends, and every field has one.
spec fn is_sketch(world: World, wing: Wing, from: Fix, corners: [Corner]) -> Bool {
  goes_round(corners)
    and are_real(world, wing, from, corners)
    and every field in world.fields { has_corner(world, wing, from, field, corners) }
}

spec fn has_corner(world: World, wing: Wing, from: Fix, field: Field, corners: [Corner]) -> Bool {
  any corner in corners { is_by(world, wing, from, field, corner) }
}

spec fn are_real(world: World, wing: Wing, from: Fix, corners: [Corner]) -> Bool {
  every corner in corners { is_real(world, wing, from, corner) }
}

spec fn goes_round(corners: [Corner]) -> Bool {
  corners.size >= 2
    and corners[0].bearing == 0
    and corners[corners.size - 1].bearing == full_turn
    and every i in 1..corners.size { corners[i - 1].bearing <= corners[i].bearing }
}

spec fn is_real(world: World, wing: Wing, from: Fix, corner: Corner) -> Bool {
  opaque

  is_on_bearing(world, wing, from, corner)
    or any field in world.fields { is_by(world, wing, from, field, corner) }
}

pub fn corner_on(world: World, wing: Wing, from: Fix, bearing: Int) -> Corner {
  claim result.bearing == bearing and is_on_bearing(world, wing, from, result)

  Corner { bearing, at: end_of(world, plan(world.wind, wing, from, far_off(from.at, bearing))) }
}

spec fn is_on_bearing(world: World, wing: Wing, from: Fix, corner: Corner) -> Bool {
  opaque

  ends_at(world, plan(world.wind, wing, from, far_off(from.at, corner.bearing)), corner.at)
}

fn corner_by(world: World, wing: Wing, from: Fix, field: Field) -> Corner {
  claim 0 <= result.bearing < full_turn and is_by(world, wing, from, field, result)

  bearing = bearing_between(from.at, field.at)
  approach = plan(world.wind, wing, from, field.at)
  flown = ticks_clear(world, approach, 0)
  if flown < approach.ticks { return Corner { bearing, at: approach.place_after(flown) } }
  corner_on(world, wing, approach.after(flown), bearing)
}

// The corner comes from the very glide that a landing at the field would fly. It's where that meets
// the ground, or if it gets there, as far beyond the field as the glider could carry on.
spec fn is_by(world: World, wing: Wing, from: Fix, field: Field, corner: Corner) -> Bool {
  opaque

  approach = plan(world.wind, wing, from, field.at)
  corner.bearing == bearing_between(from.at, field.at)
    and if stays_clear(world, approach, 0, approach.ticks) {
      is_on_bearing(world, wing, approach.after(approach.ticks), corner)
    } else {
      ends_at(world, approach, corner.at)
    }
}

fn bearing_between(from: Point, to: Point) -> Int {
  whole(from.angle_to(to) / tau * F64(full_turn)).floor_mod(full_turn)
}

fn far_off(from: Point, bearing: Int) -> Point {
  from.moved(tau * F64(bearing) / F64(full_turn), horizon)
}

// The glide stays off the ground all the way to `end`, and can't go a tick further.
spec fn ends_at(world: World, glide: Glide, end: Point) -> Bool {
  any last in 0..=glide.ticks {
    glide.place_after(last) == end
      and stays_clear(world, glide, 0, last)
      and (last == glide.ticks or gap_at(world, glide, last + 1) < 0)
  }
}

fn end_of(world: World, glide: Glide) -> Point {
  claim ends_at(world, glide, result)

  glide.place_after(ticks_clear(world, glide, 0))
}
