import ./rules/fixtures { off_tow, thermal_at, trainer }
import ./rules/forecast { look_ahead }
import ./rules/space { km }

fn verdict_on(order: Order) -> (Text, Bool) {
  var pilot = off_tow([km(1.0, 20.0)])
  pilot.obey(order)
  found = verdict(order, look_ahead(pilot, 0), trainer)
  (found.text, found.is_good)
}

test "a cloud is judged by how much of a climb the pilot would really get" {
  expect verdict_on(:climb(thermal_at(km(17.0, 20.0)))) == ("Climb 915 m at 2.0 m/s", true)
  expect verdict_on(:climb(thermal_at(km(17.0, 20.0), ends: 38))) == ("Climb 80 m at 2.0 m/s", true)
  expect verdict_on(:climb(thermal_at(km(17.0, 20.0), ends: 20)))
    == ("No climb left by then", false)
  expect verdict_on(:climb(thermal_at(km(9.0, 20.0)))) == ("Too low: would divert to Club", false)
}
