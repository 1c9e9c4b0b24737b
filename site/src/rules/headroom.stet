// How far a glide stays clear of the ground, found without looking at every tick.
import ./glide { Glide, gap_at }
import ./rounding { goes_one_way, is_modest }
import ./space { Area, is_in }
import ./world { World }

// Most of a glide is far above the ground, where this many ticks can be checked at once.
const stride = 16

// The ticks that can be flown before the glide comes closer than `gap` to the ground.
pub fn ticks_clear(world: World, glide: Glide, gap: Size) -> Int {
  claim 0 <= result <= glide.ticks and stays_clear(world, glide, gap, result)
  claim result == glide.ticks or gap_at(world, glide, result + 1) < gap

  var flown = 0
  while flown < glide.ticks {
    // A stride leaves as much known as checking each of its ticks would.
    invariant 0 <= flown <= glide.ticks and stays_clear(world, glide, gap, flown)

    if flown % stride == 0 and is_well_clear(world, glide, gap, flown + 1, flown + stride) {
      flown += stride
    } else if world.clearance(glide.after(flown + 1)) >= gap {
      flown += 1
    } else {
      break
    }
  }

  flown
}

pub spec fn stays_clear(world: World, glide: Glide, gap: Size, ticks: Int) -> Bool {
  every tick in 1..=ticks { gap_at(world, glide, tick) >= gap }
}

// Whether even the stretch's end is `gap` above all the ground nearby. If not, it may still be
// clear.
fn is_well_clear(world: World, glide: Glide, gap: Size, first: Int, last: Int) -> Bool {
  claim if result {
    every tick in first..=last { gap_at(world, glide, tick) >= gap }
  }

  if not (0 < first <= last < glide.ticks and is_ordinary(glide)) { return false }
  ceiling = world.terrain.ceiling(area_under(glide, first, last))
  glide.from.height - glide.sink * last >= ceiling + gap
}

fn area_under(glide: Glide, first: Int, last: Int) -> Area {
  proved require 0 < first <= last < glide.ticks and is_ordinary(glide)
  claim every tick in first..=last { is_in(result, glide.place_after(tick)) }

  (start, end) = (glide.place_after(first), glide.place_after(last))

  // The extra meter allows for rounding.
  area = Area {
    left: i32(min(start.x, end.x) - 1),
    top: i32(min(start.y, end.y) - 1),
    right: i32(max(start.x, end.x) + 1),
    bottom: i32(max(start.y, end.y) + 1),
  }

  prove every tick in first..=last { is_in(area, glide.place_after(tick)) } by {
    goes_one_way(glide.from.at.x, glide.to.x, first, tick, glide.ticks)
    goes_one_way(glide.from.at.x, glide.to.x, tick, last, glide.ticks)
    goes_one_way(glide.from.at.y, glide.to.y, first, tick, glide.ticks)
    goes_one_way(glide.from.at.y, glide.to.y, tick, last, glide.ticks)
  }

  area
}

// Every glide in the game is, but the proof has to know that.
fn is_ordinary(glide: Glide) -> Bool {
  (from, to) = (glide.from.at, glide.to)
  glide.sink >= 0
    and is_modest(glide.ticks)
    and is_modest(from.x)
    and is_modest(from.y)
    and is_modest(to.x)
    and is_modest(to.y)
}
