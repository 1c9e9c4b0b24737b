import ./fixtures { above, country, trainer }
import ./space { km }
import ./world { Wind }

// From here it's 2 km to Meadow, 4 to Stubble, 7.2 to Strip and 17.1 to Club.
const here = km(36.0, 26.0)

fn choice(world: World, from: Fix) -> Text? { best_approach(world, trainer, from)?.field.name }

test "home comes before an airstrip, and an airstrip before a farm that's nearer" {
  expect choice(country(), above(here, 900)) == "Club"
  expect choice(country(), above(here, 800)) == "Strip"
  expect choice(country(), above(here, 300)) == "Meadow"
  expect choice(country(), above(here, 99)) is none
}

test "home doesn't count if it's behind a ridge" {
  expect choice(country(ridge: 700), above(here, 900)) == "Strip"
}

test "the wind decides between two farms, and a tie goes to the first" {
  halfway = above(km(36.0, 27.0), 250)
  expect choice(country(), halfway) == "Meadow"
  expect choice(country(wind: Wind { south: 5 }), halfway) == "Stubble"
}

test "the margin is measured to the easiest field, even if another is better" {
  expect margin(country(), trainer, above(here, 900)) == (900 - 100 - 150) * meter
  expect margin(country(), trainer, above(here, 200)) == -50 * meter
  expect margin(country(), trainer, above(here, 99)) is none
}
