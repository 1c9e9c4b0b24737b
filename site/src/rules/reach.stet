// The outline of the ground that a glider can still reach. It's found by gliding off in every
// direction until the ground gets in the way.
import math { tau }
import ./glide { Glide, Wing, gap_at, plan }
import ./headroom { is_well_clear }
import ./space { Fix, Point }
import ./world { World }

// No glider gets this far, in meters.
const horizon = 150_000.0

// Most of a glide is far above the ground, where this many ticks can be checked at once.
const stride = 16

// A corner of the outline for each direction, clockwise from due east.
pub fn outline(world: World, wing: Wing, from: Fix, directions: Size) -> List<Point> {
  claim is_outline(world, wing, from, directions, result)

  var corners = List<Point>()
  for direction in 0..directions {
    corners.push(
      end_of(world, plan(world.wind, wing, from, far_off(from.at, direction, directions)))
    )
  }

  corners
}

pub spec fn is_outline(
  world: World,
  wing: Wing,
  from: Fix,
  directions: Size,
  corners: [Point],
) -> Bool {
  corners.size == directions and every direction in 0..directions {
    ends_at(
      world,
      plan(world.wind, wing, from, far_off(from.at, direction, directions)),
      corners[direction],
    )
  }
}

fn far_off(from: Point, direction: Int, directions: Int) -> Point {
  from.moved(tau * F64(direction) / F64(directions), horizon)
}

// The glide stays off the ground all the way to `end`, and can't go a tick further.
spec fn ends_at(world: World, glide: Glide, end: Point) -> Bool {
  any last in 0..=glide.ticks {
    glide.place_after(last) == end
      and (every tick in 1..=last { gap_at(world, glide, tick) >= 0 })
      and (last == glide.ticks or gap_at(world, glide, last + 1) < 0)
  }
}

fn end_of(world: World, glide: Glide) -> Point {
  claim ends_at(world, glide, result)

  var flown = 0
  while flown < glide.ticks {
    invariant 0 <= flown <= glide.ticks
    invariant every tick in 1..=flown { gap_at(world, glide, tick) >= 0 }

    if flown % stride == 0 and is_well_clear(world, glide, flown + 1, flown + stride) {
      flown += stride
    } else if world.clearance(glide.after(flown + 1)) >= 0 {
      flown += 1
    } else {
      break
    }
  }

  glide.place_after(flown)
}
