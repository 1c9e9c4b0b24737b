// Which fields a glider can reach, how safely, and which of them is best.
import ./glide { Glide, Wing, clears, gap_at, plan }
import ./headroom { ticks_clear }
import ./space { Fix, meter }
import ./world { Field, World }

// A pilot wants a glide to some field that stays this far above the ground all the way. Any height
// beyond that is the safety margin.
pub const reserve = 150 * meter

// A diversion may use up the reserve to get to a better kind of field, all but this much.
pub const height_in_hand = 30 * meter

// A glide to a field, and the closest that it comes to the ground.
pub data Approach { field: Field, glide: Glide, spare: Int }

// It's none if the field is out of reach.
pub fn approach_to(world: World, wing: Wing, from: Fix, field: Field) -> Approach? {
  claim (result is not none) == reaches(world, wing, from, field, 0)
  claim if result is some(found) { found.field == field and is_sound(world, wing, from, found) }

  glide = plan(world.wind, wing, from, field.at)
  Approach { field, glide, spare: try glide.spare_height(world) }
}

pub spec fn reaches(world: World, wing: Wing, from: Fix, field: Field, gap: Int) -> Bool {
  clears(world, plan(world.wind, wing, from, field.at), gap)
}

pub spec fn can_land(world: World, wing: Wing, from: Fix, gap: Int) -> Bool {
  any field in world.fields { reaches(world, wing, from, field, gap) }
}

// Whether any field can be reached with at least `gap` to spare.
pub fn has_refuge(world: World, wing: Wing, from: Fix, gap: Size) -> Bool {
  claim result == can_land(world, wing, from, gap)

  // The nearest field nearly always settles it, and is the quickest to check.
  nearest = world.fields.min_by(field => field.at.distance_to(from.at))
  if nearest is some(field) and is_refuge(world, wing, from, field, gap) { return true }
  world.fields.any(field => is_refuge(world, wing, from, field, gap))
}

fn is_refuge(world: World, wing: Wing, from: Fix, field: Field, gap: Size) -> Bool {
  claim result == reaches(world, wing, from, field, gap)

  glide = plan(world.wind, wing, from, field.at)
  world.clearance(glide.after(glide.ticks)) >= gap
    and world.clearance(glide.after(0)) >= gap
    and ticks_clear(world, glide, gap) == glide.ticks
}

// The glider could be this much lower, and still glide to a field 150 m above the ground all the
// way.
pub spec fn has_margin(world: World, wing: Wing, from: Fix, height: Int) -> Bool {
  can_land(world, wing, from, 150 * meter + height)
}

// The height that could be lost before the reserve is touched. It's none if no field is in reach.
pub fn margin(world: World, wing: Wing, from: Fix) -> Int? {
  claim (result is not none) == can_land(world, wing, from, 0)
  claim if result is some(height) {
    has_margin(world, wing, from, height) and not has_margin(world, wing, from, height + 1)
  }

  spares = world.fields.filter_map(field => approach_to(world, wing, from, field)?.spare)
  (try spares.max()) - reserve
}

// Of the fields that leave some height in hand, the best is home, or else an airstrip, or else a
// farm. Among those of one kind, it's the one that leaves the most height to spare.
pub fn best_approach(world: World, wing: Wing, from: Fix) -> Approach? {
  claim (result is not none) == can_land(world, wing, from, 30 * meter)
  claim if result is some(best) { is_best(world, wing, from, best) }

  var best: Approach? = none
  for at, field in world.fields {
    invariant if best is none {
      every i in 0..at {
        not reaches(world, wing, from, world.fields[i], height_in_hand)
      }
    }

    invariant if best is some(known) {
      world.fields.has(known.field)
        and is_sound(world, wing, from, known)
        and known.spare >= height_in_hand
        and every i in 0..at { not is_better(world, wing, from, world.fields[i], known) }
    }

    found = approach_to(world, wing, from, field) else continue
    if found.spare < height_in_hand { continue }
    if best is some(known) and not found.beats(known) { continue }
    best = found
  }

  best
}

fn Approach.beats(self, other: Approach) -> Bool {
  (@field.kind.rank, @spare) > (other.field.kind.rank, other.spare)
}

pub spec fn is_best(world: World, wing: Wing, from: Fix, best: Approach) -> Bool {
  world.fields.has(best.field)
    and is_sound(world, wing, from, best)
    and best.spare >= 30 * meter
    and every other in world.fields { not is_better(world, wing, from, other, best) }
}

// The approach is the real glide from here to its field, and has just what it says to spare.
pub spec fn is_sound(world: World, wing: Wing, from: Fix, approach: Approach) -> Bool {
  approach.glide == plan(world.wind, wing, from, approach.field.at)
    and approach.spare >= 0
    and clears(world, approach.glide, approach.spare)
    and not clears(world, approach.glide, approach.spare + 1)
}

spec fn is_better(world: World, wing: Wing, from: Fix, other: Field, than: Approach) -> Bool {
  (other.kind.rank > than.field.kind.rank and reaches(world, wing, from, other, 30 * meter))
    or (other.kind == than.field.kind and reaches(world, wing, from, other, than.spare + 1))
}

// A clear glide is clear at its start too.
pub proof fn is_above_ground(world: World, wing: Wing, fix: Fix, gap: Size) {
  require can_land(world, wing, fix, gap)
  claim fix.height >= world.terrain.height_at(fix.at)
}

// Climbing on the spot never puts a field out of reach.
pub proof fn height_only_helps(world: World, wing: Wing, low: Fix, high: Fix) {
  require can_land(world, wing, low, 0) and high.at == low.at and high.height >= low.height
  claim can_land(world, wing, high, 0)

  prove every field in world.fields {
    if reaches(world, wing, low, field, 0) { reaches(world, wing, high, field, 0) }
  }
}
