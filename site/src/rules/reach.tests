import ./fixtures { above, country, trainer }
import ./space { km }
import ./world { Wind }

// The corners that are due east, south, west and north, in km to one decimal place.
fn compass_corners(world: World, meters: Int) -> List<Text> {
  corners = outline(world, trainer, above(km(20.0, 20.0), meters))
  [0, 90, 180, 270].map(degrees => {
    at = corners.first_where(corner => corner.bearing == degrees * degree)?.at else return "none"
    "{(F64(at.x) / 1000.0).to_fixed(1)} {(F64(at.y) / 1000.0).to_fixed(1)}"
  })
}

test "in still air over a plain it's a circle, which shrinks as the glider sinks" {
  expect compass_corners(country(), 800) == ["36.0 20.0", "20.0 36.0", "4.0 20.0", "20.0 4.0"]
  expect compass_corners(country(), 100) == ["22.0 20.0", "20.0 22.0", "18.0 20.0", "20.0 18.0"]
  expect compass_corners(country(), 0).all(corner => corner == "20.0 20.0")
}

test "the wind pushes it downwind, and narrows it" {
  windy = country(wind: Wind { east: 7 })
  expect compass_corners(windy, 500) == ["32.8 20.0", "20.0 29.6", "12.8 20.0", "20.0 10.4"]
}

test "no ridge is missed, wherever it falls among the stretches that are checked at once" {
  world = country(ridge: 1000)
  for start in 25_000..29_000 by 100 {
    due_east = corner_on(world, trainer, above(Point { x: start, y: 0 }, 1000), 0)
    expect 29_000 < due_east.at.x < 30_000
  }
}

test "a ridge cuts it off, unless the glider is high enough to cross" {
  expect compass_corners(country(ridge: 650), 800)[0] == "29.5 20.0"
  expect compass_corners(country(ridge: 300), 800)[0] == "36.0 20.0"
}
