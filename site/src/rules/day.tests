import ./fixtures { above, club, small_day, strip, thermal_at }
import ./route { Stop }
import ./space { km, meter }

const near = km(15.0, 20.0)
const far = km(1.0, 20.0)

fn run(edit day: Day, ticks: Int) {
  for _ in 0..ticks { day.advance() }
}

test "the towplane takes pilots in the order that they asked, and comes back in between" {
  var day = small_day(far)
  for pilot in [2, 0, 2, 1] { day.order(pilot, :go_to(:place(club.at))) }
  day.leave_queue(0)
  expect day.queue == [2, 1]
  run(edit day, 58)
  expect day.tug == :towing(2)
  run(edit day, 30)
  expect day.tug is :returning(_, _, _) and not day.pilots[1].is_flying()
  run(edit day, 2)
  expect day.tug == :towing(1) and day.queue.is_empty()
}

test "the towplane makes for the nearest thermal that will last, unless it's sent to another" {
  dying = thermal_at(km(21.0, 20.0), ends: minutes(5))
  (lasting, distant) = (thermal_at(km(16.0, 20.0)), thermal_at(km(20.0, 26.0)))
  var day = small_day(far, thermals: [distant, dying, lasting])
  day.order(0, :fly_task)
  day.order(1, :go_to(:cloud(distant)))
  day.advance()
  expect day.pilots[0].route.stops() == [:cloud(lasting)]
  while day.tug != :towing(1) { day.advance() }
  expect day.pilots[1].route.stops() == [:cloud(distant)]
}

test "Tow chooses as the tow begins, and not when the pilot joins the queue" {
  // The second tow begins at tick 89, when the nearer cloud no longer has 12 minutes left.
  (nearer, lasting) = (thermal_at(km(21.0, 20.0), ends: 250), thermal_at(km(16.0, 20.0)))
  var day = small_day(far, thermals: [nearer, lasting])
  for pilot in 0..2 { day.order(pilot, :fly_task) }
  day.advance()
  expect day.pilots[0].route.stops() == [:cloud(nearer)] and day.pilots[1].route.stops().is_empty()
  while day.tug != :towing(1) { day.advance() }
  expect day.pilots[1].route.stops() == [:cloud(lasting)]
}

test "a tow that was aimed at a cloud that has since died goes where Tow would have sent it" {
  (dying, other) = (thermal_at(km(25.0, 20.0), ends: 50), thermal_at(km(20.0, 24.0)))
  has_other = each(true, false)
  var day = small_day(far, thermals: if has_other { [dying, other] } else { [dying] })
  day.order(0, :go_to(:place(club.at)))
  day.order(1, :go_to(:cloud(dying)))
  while day.tug != :towing(1) { day.advance() }
  calls = day.radio.filter(call => call.pilot == 1)
  if has_other {
    expect day.pilots[1].flight.fix.at == km(20.0, 20.118) and calls.is_empty()
  } else {
    expect day.pilots[1].flight.fix.at == km(19.881, 20.0)
    expect calls == [Call { tick: day.tick - 1, pilot: 1, news: :no_cloud }]
  }
}

test "a tow that's aimed at open country has no call, even under an empty sky" {
  var day = small_day(far)
  day.order(0, :go_to(:place(near)))
  day.advance()
  expect day.pilots[0].route.stops() == [:place(near)] and day.radio.is_empty()
}

test "the day ends early once everyone has finished" {
  var day = small_day(near)
  for pilot in 0..3 { day.order(pilot, :fly_task) }
  while not day.is_over() { day.advance() }
  expect day.tick < minutes(40) and day.pilots.all(pilot => pilot.has_completed())
  for trace in day.traces {
    expect trace.first()?.fix == above(club.at, 0) and trace.last()?.fix == above(club.at, 0)
  }
}

test "there are no tows after five o'clock" {
  var day = small_day(near)
  run(edit day, last_tow - 1)
  for pilot in 0..2 { day.order(pilot, :fly_task) }
  day.advance()
  day.order(2, :fly_task)
  expect day.queue.is_empty() and not day.is_over()
  run(edit day, minutes(20))
  expect day.is_over() and day.pilots.map(pilot => pilot.has_completed()) == [true, false, false]
}

test "winding up brings home whoever is flying, and launches nobody else" {
  var day = small_day(far)
  for pilot in 0..2 { day.order(pilot, :fly_task) }
  run(edit day, 30)
  day.wind_up()
  expect day.is_over() and day.pilots.all(pilot => pilot.is_home())
  expect day.radio.map(call => call.news) == [:no_cloud, :final_glide(club), :landed(club)]
}

// The first pilot's tow keeps the second waiting until tick 89, with that route.
fn waiting_with(stops: [Stop], thermals: List<Thermal> = []) -> Day {
  var day = small_day(far, thermals: thermals)
  day.order(0, :go_to(:place(club.at)))
  for stop in stops { day.order(1, :add(stop)) }
  day
}

test "a tow makes for the first stop until the release, even if it gets there or the cloud dies" {
  place = km(20.0, 19.0)
  first = each(Stop.place(place), Stop.cloud(thermal_at(place, ends: 100)))
  var day = waiting_with([first, :place(near)])
  run(edit day, 89 + 59)
  expect day.pilots[1].flight.fix == above(place, 720) and day.pilots[1].route.stop_count() == 2
  day.advance()
  expect day.pilots[1].route.stops() == [:place(near)] and day.pilots[1].flight.fix.at.x < place.x
}

test "on the ground a later cloud is struck off as it dies, but the first waits for Tow's choice" {
  (dying, other) = (thermal_at(km(25.0, 20.0), ends: 50), thermal_at(km(20.0, 24.0)))
  has_other = each(true, false)
  var day = waiting_with(
    [:cloud(dying), :cloud(thermal_at(strip.at, ends: 60)), :place(km(20.0, 10.0))],
    thermals: if has_other { [dying, other] } else { [dying] },
  )

  run(edit day, 59)
  expect day.pilots[1].route.stop_count() == 3
  day.advance()
  expect day.pilots[1].route.stops() == [:cloud(dying), :place(km(20.0, 10.0))]
  run(edit day, 30)
  (pilot, calls) = (day.pilots[1], day.radio.filter(call => call.pilot == 1))
  if has_other {
    expect pilot.route.stops() == [:cloud(other), :place(km(20.0, 10.0))] and calls.is_empty()
    expect pilot.flight.fix.at == km(20.0, 20.118)
  } else {
    expect pilot.route.stops() == [:place(km(20.0, 10.0))]
      and pilot.flight.fix.at == km(20.0, 19.881)
    expect calls == [Call { tick: 89, pilot: 1, news: :no_cloud }]
  }
}

test "Undo still takes back a field after Tow's choice stands in for the cloud before it" {
  (dying, other) = (thermal_at(km(25.0, 20.0), ends: 50), thermal_at(km(20.0, 24.0)))
  has_other = each(true, false)
  var day = waiting_with([:cloud(dying)], thermals: if has_other { [other] } else { [] })
  day.order(1, :land_after(strip))
  run(edit day, 90)
  day.undo(1)
  pilot = day.pilots[1]
  if has_other {
    expect pilot.route.stops() == [:cloud(other)] and pilot.route.field() is none
  } else {
    expect pilot.route.stops().is_empty() and pilot.route.field() == strip
  }
}

test "a field that's added on the ground is for that flight, and not the next" {
  var day = waiting_with([:place(km(20.0, 19.0))])
  day.order(1, :land_after(club))
  run(edit day, 400)
  expect day.radio.filter(call => call.pilot == 1).map(call => call.news)
    == [:final_glide(club), :landed(club)]
  day.order(1, :go_to(:place(km(20.0, 19.0))))
  run(edit day, 70)
  expect day.pilots[1].target(day.tick) == far
}

test "a waiting pilot's route is cleared by Cancel, by calling it a day and by the end of tows" {
  var day = small_day(far)
  run(edit day, last_tow - 10)
  for pilot in 0..2 {
    for order in [Order.go_to(:place(near)), :add(:place(far)), :land_after(strip)] {
      day.order(pilot, order)
    }
  }

  run(edit day, 9)
  expect day.pilots[1].route.stop_count() == 2
  match each(0..3) {
    0 => day.leave_queue(1)
    1 => day.wind_up()
    else => day.advance()
  }

  expect day.pilots[1].route.stops().is_empty() and day.pilots[1].route.field() is none
}

test "calling it a day stops everyone's hurry, even on a final glide" {
  var day = small_day(far)
  day.order(0, :go_to(:place(club.at)))
  run(edit day, 80)
  day.set_hurry(0, true)
  if each(false, true) {
    day.order(0, :land_at(club))
    day.advance()
    expect day.pilots[0].flight.phase is :landing(_) and day.pilots[0].flight.is_hurrying
  }

  start = day.tick
  day.wind_up()

  // Two samples are five ticks apart.
  later = day.traces[0].filter(sample => sample.tick > start)
  expect later[0].fix.height - later[1].fix.height == 5 * 5 * meter
}
