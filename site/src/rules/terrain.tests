import ./space { km }

test "the ground slopes between samples, and is level beyond the edges" {
  terrain = Terrain.survey(km(2.0, 1.0), 1000, at => at.x + 10 * at.y)
  expect terrain.corner() == km(2.0, 1.0)
  expect terrain.height_at(km(1.25, 0.5)) == 6250
  expect terrain.height_at(km(2.0, 1.0)) == 12_000
  expect terrain.height_at(km(9.0, -3.0)) == 2000
}

test "an area's ceiling is the highest of the samples round it" {
  terrain = Terrain.survey(km(4.0, 3.0), 1000, at => at.x + 10 * at.y)
  expect terrain.ceiling(Area { left: 200, top: -500, right: 1200, bottom: 900 }) == 12_000
  expect terrain.ceiling(Area { left: 8000, top: 8000, right: 9000, bottom: 9000 }) == 34_000
}
