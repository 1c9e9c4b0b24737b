import ./fixtures { above, club, country, trainer }
import ./space { km }
import ./world { Wind }

// From here it's 2 km to Meadow, 4 to Stubble, 7.2 to Strip and 17.1 to Club.
const here = km(36.0, 26.0)

fn choice(world: World, from: Fix) -> Text? { best_approach(world, trainer, from)?.field.name }

test "home comes before an airstrip, and an airstrip before a farm that's nearer" {
  expect choice(country(), above(here, 900)) == "Club"
  expect choice(country(), above(here, 800)) == "Strip"
  expect choice(country(), above(here, 300)) == "Meadow"
  expect choice(country(), above(here, 130)) == "Meadow"
  expect choice(country(), above(here, 129)) is none
  expect choice(country(), above(here, 99)) is none
}

test "a field that leaves exactly 30 m counts, and one that leaves a centimeter less doesn't" {
  (short_by, chosen) = each((0, "Club"), (1, "Barn"))

  // The glide to the club costs 200 m, and the one to the barn 80.
  barn = Field { name: "Barn", at: km(25.6, 20.0), kind: :farm }
  world = World { ..country(), fields: [club, barn] }
  from = Fix { at: km(24.0, 20.0), height: 230 * meter - short_by }
  expect approach_to(world, trainer, from, club)?.spare == 30 * meter - short_by
  expect approach_to(world, trainer, from, barn)?.spare == 150 * meter - short_by
  expect choice(world, from) == chosen
}

test "the 30 m are needed over a ridge on the way, as well as at the field" {
  // The glide crosses the crest at 700 m, and gets to the club at 200.
  (ridge, chosen) = each((670, "Club"), (671, "Strip"))
  expect choice(country(ridge: ridge), above(km(34.0, 20.0), 900)) == chosen
}

test "home doesn't count if it's behind a ridge" {
  expect choice(country(ridge: 700), above(here, 900)) == "Strip"
}

test "the wind decides between two farms, and a tie goes to the first" {
  halfway = above(km(36.0, 27.0), 250)
  expect choice(country(), halfway) == "Meadow"
  expect choice(country(wind: Wind { south: 5 }), halfway) == "Stubble"
}

test "the margin is measured to the easiest field, even if another is better" {
  expect margin(country(), trainer, above(here, 900)) == (900 - 100 - 150) * meter
  expect margin(country(), trainer, above(here, 200)) == -50 * meter
  expect margin(country(), trainer, above(here, 99)) is none
}
