// The one model of gliding. Flights, reach outlines and safety margins all go through `plan` and
// `Glide.after`, so they can't disagree about the sink rate, the wind or the ground.
import ./space { Fix, Point, tick_seconds }
import ./world { Wind, World }

pub type Airspeed = Int where 15 <= it <= 66   // Meters a second
pub type SinkRate = Int where 50 <= it <= 350  // Centimeters a second

pub data Wing { airspeed: Airspeed, sink_rate: SinkRate }

// The height that's lost in one tick.
pub fn Wing.sink(self) -> Int { @sink_rate * tick_seconds }

// What hurrying adds to any glider's figures.
pub const hurry_airspeed = 6
pub const hurry_sink_rate = 50

// A glider at its usual speed, which leaves room for those.
pub type UsualWing = Wing where it.airspeed <= 60 and it.sink_rate <= 300

// How the glider flies with its nose pushed down, or else as usual.
pub fn trimmed(wing: UsualWing, is_hurrying: Bool) -> Wing {
  if not is_hurrying { return wing }
  Wing { airspeed: wing.airspeed + hurry_airspeed, sink_rate: wing.sink_rate + hurry_sink_rate }
}

pub type Ticks = Int where it >= 1

// A straight glide, which takes `ticks` and loses `sink` in each.
pub data Glide { from: Fix, to: Point, ticks: Ticks, sink: Int }

pub fn plan(wind: Wind, wing: Wing, from: Fix, to: Point) -> Glide {
  Glide { from, to, ticks: ticks_between(wind, wing.airspeed, from.at, to), sink: wing.sink() }
}

// A pilot points into a crosswind to hold a straight track, which leaves less speed along it.
pub fn ticks_between(wind: Wind, airspeed: Airspeed, from: Point, to: Point) -> Ticks {
  if from == to { return 1 }
  angle = from.angle_to(to)
  tailwind = F64(wind.east) * angle.cos() + F64(wind.south) * angle.sin()
  crosswind = F64(wind.east) * angle.sin() - F64(wind.south) * angle.cos()
  ground_speed = (F64(airspeed * airspeed) - crosswind * crosswind).sqrt() + tailwind
  (from.distance_to(to) / (ground_speed * F64(tick_seconds))).ceil().to_int_clamped(1, 1_000_000)
}

// Where the glider is once it has flown for `flown` ticks.
pub fn Glide.after(self, flown: Int) -> Fix {
  Fix { at: @place_after(flown), height: @from.height - @sink * flown }
}

pub fn Glide.place_after(self, flown: Int) -> Point {
  if flown <= 0 { return @from.at }
  if flown >= @ticks { return @to }
  @from.at.toward(@to, F64(flown) / F64(@ticks))
}

// How far above the ground a glide is at one of its ticks.
pub spec fn gap_at(world: World, glide: Glide, tick: Int) -> Int {
  glide.from.height - glide.sink * tick - world.terrain.height_at(glide.place_after(tick))
}

// The glide is at least `gap` above the ground at every tick, from its start to its end.
pub spec fn clears(world: World, glide: Glide, gap: Int) -> Bool {
  every tick in 0..=glide.ticks { gap_at(world, glide, tick) >= gap }
}

// The closest that the glide comes to the ground, or none if it runs into it.
pub fn Glide.spare_height(self, world: World) -> Int? {
  claim (result is not none) == clears(world, self, 0)
  claim if result is some(spare) {
    spare >= 0 and clears(world, self, spare) and not clears(world, self, spare + 1)
  }

  // Starting with the far end rules out most hopeless glides at once.
  var least = world.clearance(@after(@ticks))
  for tick in 0..=@ticks {
    invariant every earlier in 0..tick { gap_at(world, self, earlier) >= least }
    invariant any lowest in 0..=@ticks { gap_at(world, self, lowest) == least }

    least = min(least, world.clearance(@after(tick)))
    if least < 0 { return none }
  }

  least
}
