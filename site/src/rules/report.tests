import ./fixtures { club, meadow, small_day, strip, thermal_at }
import ./space { km }

test "one pilot completes, one lands at an airstrip, and one rounds the turn and lands at a farm" {
  var day = small_day(km(28.0, 22.0), thermals: [thermal_at(club.at)])
  for pilot in 0..3 { day.order(pilot, :fly_task) }
  while not day.is_over() {
    day.advance()
    if day.radio.last() is some(call) and call.tick == day.tick and call.news == :topped_out {
      if call.pilot > 0 {
        day.order(call.pilot, :land_at([strip, meadow][call.pilot - 1]))
      }
    }
  }

  expect [0, 1, 2].map(pilot => points(day, pilot)) == [50 + 25 + 2 * 16, 20, 25]
  expect score(day) == 152 and perfect_score(day) == 321
  expect to_fetch(day)
    == [Retrieve { pilot: 1, field: strip }, Retrieve { pilot: 2, field: meadow }]
}

test "staying on the ground scores nothing, but coming back does" {
  var day = small_day(km(1.0, 20.0))
  day.order(1, :fly_task)
  day.advance()
  day.wind_up()
  expect [0, 1, 2].map(pilot => points(day, pilot)) == [0, 50, 0]
  expect to_fetch(day).is_empty()
}
