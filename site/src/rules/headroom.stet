// A quick way to tell that a stretch of a glide is off the ground, without looking at each tick.
import ./glide { Glide, gap_at }
import ./rounding { goes_one_way, is_modest }
import ./space { Area, is_in }
import ./world { World }

// Whether even the stretch's end is above all the ground nearby. If not, it may still be clear.
pub fn is_well_clear(world: World, glide: Glide, first: Int, last: Int) -> Bool {
  claim if result {
    every tick in first..=last { gap_at(world, glide, tick) >= 0 }
  }

  if not (0 < first <= last < glide.ticks and is_ordinary(glide)) { return false }
  ceiling = world.terrain.ceiling(area_under(glide, first, last))
  glide.from.height - glide.sink * last >= ceiling
}

fn area_under(glide: Glide, first: Int, last: Int) -> Area {
  proved require 0 < first <= last < glide.ticks and is_ordinary(glide)
  claim every tick in first..=last { is_in(result, glide.place_after(tick)) }

  (start, end) = (glide.place_after(first), glide.place_after(last))

  // The extra meter allows for rounding.
  area = Area {
    left: i32(min(start.x, end.x) - 1),
    top: i32(min(start.y, end.y) - 1),
    right: i32(max(start.x, end.x) + 1),
    bottom: i32(max(start.y, end.y) + 1),
  }

  prove every tick in first..=last { is_in(area, glide.place_after(tick)) } by {
    goes_one_way(glide.from.at.x, glide.to.x, first, tick, glide.ticks)
    goes_one_way(glide.from.at.x, glide.to.x, tick, last, glide.ticks)
    goes_one_way(glide.from.at.y, glide.to.y, first, tick, glide.ticks)
    goes_one_way(glide.from.at.y, glide.to.y, tick, last, glide.ticks)
  }

  area
}

// Every glide in the game is, but the proof has to know that.
fn is_ordinary(glide: Glide) -> Bool {
  (from, to) = (glide.from.at, glide.to)
  glide.sink >= 0
    and is_modest(glide.ticks)
    and is_modest(from.x)
    and is_modest(from.y)
    and is_modest(to.x)
    and is_modest(to.y)
}
