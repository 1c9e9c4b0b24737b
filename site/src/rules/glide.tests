import ./fixtures { above, country, trainer }
import ./space { km, meter }

// A glide of 12 km due east, which crosses the ridge halfway.
fn spare_from(meters: Int, world: World) -> Int? {
  plan(world.wind, trainer, above(km(24.0, 20.0), meters), km(36.0, 20.0)).spare_height(world)
}

test "12 km in still air costs 600 m" {
  expect spare_from(1000, country()) == 400 * meter
  expect spare_from(600, country()) == 0
  expect spare_from(599, country()) is none
}

test "a tailwind helps, and a headwind or a crosswind hinders" {
  expect spare_from(1000, country(wind: Wind { east: 5 })) == 500 * meter
  expect spare_from(1000, country(wind: Wind { east: -5 })) == 250 * meter
  expect spare_from(1000, country(wind: Wind { south: 7 })) == 375 * meter
}

test "a ridge on the way counts, however high the glide would end" {
  expect spare_from(1000, country(ridge: 680)) == 20 * meter
  expect spare_from(1000, country(ridge: 701)) is none
}

// How much further than it needs to a glider can fly through the air in this many ticks, while the
// air itself moves on. This uses no angles, so it shares none of the code's sums.
fn air_to_spare(wind: Wind, airspeed: Int, to: Point, ticks: Int) -> F64 {
  seconds = 4 * ticks
  needed = F64(to.x - wind.east * seconds).hypot(F64(to.y - wind.south * seconds))
  F64(airspeed * seconds) - needed
}

test "a glide takes the fewest ticks that it can, in any wind" (
  wind: Wind,
  airspeed: Airspeed,
  east: i8,
  south: i8,
) {
  to = Point { x: 1 + 200 * Int(east), y: 200 * Int(south) }
  ticks = ticks_between(wind, airspeed, km(0.0, 0.0), to)

  // A millimeter either way allows for a tie that floats round.
  expect air_to_spare(wind, airspeed, to, ticks) > -0.001
  expect air_to_spare(wind, airspeed, to, ticks - 1) < 0.001
}
