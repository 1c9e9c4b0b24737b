// The path of a tow, which never leaves the glider without a field should the rope break.
import ./glide { Glide, UsualWing, Wing, ticks_between }
import ./landing { can_land, has_refuge, reserve }
import ./space { Fix, Point, meter, tick_seconds }
import ./world { Field, World }

pub const airspeed = 30
pub const release_height = 720 * meter  // Above the home airfield
const climb = 3 * meter * tick_seconds

pub fn lift_off(world: World, wing: UsualWing, field: Field) -> Fix {
  proved require world.fields.has(field)
  claim can_land(world, wing, result, 0)

  Fix { at: field.at, height: world.terrain.height_at(field.at) + climb }
}

// The towplane keeps half of the height that it has gained in hand. Wherever flying on would use
// more, it climbs on the spot.
pub fn next_fix(world: World, wing: Wing, from: Fix, toward: Point) -> Fix {
  proved require can_land(world, wing, from, 0)
  claim can_land(world, wing, result, 0)

  ticks = ticks_between(world.wind, airspeed, from.at, toward)
  onward = Glide { from, to: toward, ticks, sink: -climb }.after(1)
  in_hand = (height_gained(world, from) / 2).to_size_clamped()
  if has_refuge(world, wing, onward, in_hand) { return onward }
  higher = Fix { at: from.at, height: from.height + climb }
  proof landing.height_only_helps(world, wing, from, higher)
  higher
}

pub fn can_release(world: World, wing: Wing, fix: Fix) -> Bool {
  height_gained(world, fix) >= release_height and has_refuge(world, wing, fix, reserve)
}

fn height_gained(world: World, fix: Fix) -> Int {
  fix.height - world.terrain.height_at(world.home().at)
}
