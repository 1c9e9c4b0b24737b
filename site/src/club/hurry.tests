// Hurried flights over the real map, each on a fresh First Saturday with no orders but those given.
import ../rules/clock { time_text }
import ../rules/day { Day }
import ../rules/space { km }
import ../words { status }
import ./flying {
  ada, bram, calls, cleo, cloud, cloud_at, give, height, next_stop, noon, wait_until,
  with_ada_climbing,
}
import ./vale { viaduct }

fn with_ada_hurrying() -> Day {
  var day = with_ada_climbing()
  day.set_hurry(ada, true)
  day
}

test "Ada finishes her climb as usual, and then hurries to the Abbey" {
  var day = with_ada_hurrying()
  expect status(day, ada) == "Climbing at 2.2 m/s" and day.pilots[ada].route.stop_count() == 1
  expect next_stop(edit day, ada) == ("12:09", 1600)
  wait_until(edit day, 10)
  expect status(day, ada) == "Hurrying to Abbey" and height(day, ada) == 1575
  wait_until(edit day, 11)
  expect height(day, ada) == 1482
}

test "hurrying gets Ada to the top of a cloud that would have died first" {
  var day = with_ada_hurrying()
  expect give(edit day, ada, :add(cloud(day, 39.9, 22.2))) == "B: Climb 502 m at 2.0 m/s"
  wait_until(edit day, 10)
  expect status(day, ada) == "Hurrying to a cloud"
  expect next_stop(edit day, ada) == ("12:19", 1600)
  expect calls(edit day, ada)[..2]
    == ["12:09 At cloudbase, pressing on.", "12:19 At cloudbase, pressing on."]
}

test "Ada passes her mark sooner and lower, unless Hurry is turned off again" {
  (is_on, label, passing) = each(
    (true, "B: Pass here at 1,197 m", ("12:14", 1197)),
    (false, "B: Pass here at 1,264 m", ("12:15", 1264)),
  )

  var day = with_ada_hurrying()
  day.set_hurry(ada, is_on)
  expect give(edit day, ada, :add(:place(km(45.0, 25.0)))) == label
  expect next_stop(edit day, ada) == ("12:09", 1600) and next_stop(edit day, ada) == passing
}

test "Ada stops hurrying halfway to her mark" {
  var day = with_ada_hurrying()
  day.order(ada, :add(:place(km(45.0, 25.0))))
  wait_until(edit day, 12)
  expect status(day, ada) == "Hurrying to your mark" and height(day, ada) == 1389
  day.set_hurry(ada, false)
  expect status(day, ada) == "Gliding to your mark"
  wait_until(edit day, 13)
  expect height(day, ada) == 1326 and next_stop(edit day, ada).1 == 1229
}

test "Cleo hurries to the Viaduct, and rounds it two minutes sooner" {
  (is_on, label, call) = each(
    (true, "B: Round the Viaduct at 986 m", "12:19 Round the Viaduct!"),
    (false, "B: Round the Viaduct at 1,054 m", "12:21 Round the Viaduct!"),
  )

  var day = noon()
  day.order(cleo, :go_to(:cloud(cloud_at(day, km(39.8, 41.7)))))
  day.set_hurry(cleo, true)
  wait_until(edit day, 10)
  expect height(day, cleo) == 1196 and not day.pilots[cleo].flight.is_hurrying
  day.set_hurry(cleo, is_on)
  expect give(edit day, cleo, :add(:turn(viaduct))) == label
  wait_until(edit day, 15)
  expect status(day, cleo) == if is_on { "Hurrying to Viaduct" } else { "Gliding to Viaduct" }
  expect calls(edit day, cleo)[1] == call
}

test "calling it a day brings Ada and Bram home just as if neither had hurried" {
  var day = noon()
  for pilot in [ada, bram] { day.order(pilot, :fly_task) }
  wait_until(edit day, 18)
  expect status(day, ada).starts_with("Gliding") and height(day, ada) == 1079
  expect status(day, bram).starts_with("Climbing") and height(day, bram) == 1559
  var calm = copy day
  for pilot in [ada, bram] { day.set_hurry(pilot, true) }
  day.wind_up()
  calm.wind_up()
  landings = day.radio.filter(call => call.news == :landed(vale.home))
  expect landings.map(call => (call.pilot, call.tick)) == [(bram, 439), (ada, 440)]
  expect landings.all(call => time_text(call.tick) == "12:29") and day.traces == calm.traces
}
