import ./fixtures { above, country, trainer }
import ./space { km, meter }

// A glide of 12 km due east, which crosses the ridge halfway.
fn spare_from(meters: Int, world: World) -> Int? {
  plan(world.wind, trainer, above(km(24.0, 20.0), meters), km(36.0, 20.0)).spare_height(world)
}

test "12 km in still air costs 600 m" {
  expect spare_from(1000, country()) == 400 * meter
  expect spare_from(600, country()) == 0
  expect spare_from(599, country()) is none
}

test "a tailwind helps, and a headwind or a crosswind hinders" {
  expect spare_from(1000, country(wind: Wind { east: 5 })) == 500 * meter
  expect spare_from(1000, country(wind: Wind { east: -5 })) == 250 * meter
  expect spare_from(1000, country(wind: Wind { south: 7 })) == 375 * meter
}

test "a ridge on the way counts, however high the glide would end" {
  expect spare_from(1000, country(ridge: 680)) == 20 * meter
  expect spare_from(1000, country(ridge: 701)) is none
}
