import ./space { km }

const mill = TurningPoint { name: "Mill", at: km(30.0, 0.0) }
const spire = TurningPoint { name: "Spire", at: km(30.0, 40.0) }

fn flown(points: List<TurningPoint>, track: [Point]) -> Task {
  var task = Task(points)
  for tick, at in track { task.pass_over(at, tick) }
  task
}

test "a turning point that's visited early has to be visited again" {
  expect flown([mill, spire], [spire.at]).next() == mill
  expect flown([mill, spire], [spire.at, mill.at]).next() == spire
  expect flown([mill, spire], [spire.at, mill.at, spire.at]).next() is none
}

test "a point that's listed twice isn't rounded twice by lingering" {
  expect flown([mill, spire, mill], [mill.at, mill.at, spire.at]).next() == mill
}

test "the zone includes its edge" {
  expect flown([mill], [km(28.5, 0.0)]).rounded.size == 1
  expect flown([mill], [km(28.499, 0.0)]).rounded.size == 0
}

test "a task's length includes the way home" {
  expect Task([mill, spire]).kilometers(km(0.0, 0.0)) == 30 + 40 + 50
  expect Task([]).kilometers(km(0.0, 0.0)) == 0
}
