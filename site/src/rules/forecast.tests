import ./clock { last_tow }
import ./fixtures { above, club, off_tow, small_day, strip, thermal_at }
import ./route { Stop }
import ./space { km, meter }
import ./world { Wind }

test "it sees where the margin will run out" {
  forecast = whole_route(off_tow([km(1.0, 20.0)]), 0)
  expect forecast.outcome == :diverting(club) and forecast.ticks() == 58
  expect forecast.track[57] == above(km(14.3, 20.0), 435)
}

test "it sees how much of a climb is left in a thermal" {
  // The thermal's edge is 27 ticks away, and the glider gets there at 585 m.
  (ends, climbed, outcome) =
    each((1000, 915, News.topped_out), (38, 80, News.lift_died), (20, 0, News.lift_died))
  var pilot = off_tow([km(1.0, 20.0)])
  pilot.obey(:go_to(:cloud(thermal_at(km(17.0, 20.0), ends: ends))))
  forecast = whole_route(pilot, 0)
  expect forecast.climbed == climbed * meter and forecast.outcome == outcome
}

test "a turning point on the way doesn't cut a stop's forecast short" {
  var pilot = off_tow([km(18.0, 20.0), km(1.0, 20.0)])
  pilot.obey(:go_to(:place(km(16.0, 20.0))))
  forecast = whole_route(pilot, 0)
  expect forecast.outcome is none and forecast.track[40] == above(km(16.0, 20.0), 520)
}

test "the flight goes just as it was forecast" (wind: Wind, east: u8, ends: u8) {
  var pilot = off_tow([km(1.0, 20.0)], wind: wind)
  pilot.obey(:go_to(:cloud(thermal_at(km(F64(east) / 6.0, 21.0), ends: ends, wind: wind))))
  forecast = whole_route(pilot, 7)
  for flown, fix in forecast.track {
    expect pilot.flight.fix == fix
    _ = pilot.advance(8 + flown)
  }
}

test "a diversion is warned of, even if it's just beyond a turning point" {
  expect next_leg(off_tow([km(13.0, 20.0), km(1.0, 20.0)]), 0).time_to_diversion() == 58
  expect next_leg(off_tow([km(13.0, 20.0)]), 0).time_to_diversion() is none
}

test "a diversion that's within six minutes is warned of and drawn, whatever comes before it" {
  first_stop = km(F64(each(10..20)), 21.0)
  var pilot = off_tow([first_stop, km(1.0, 20.0)], wind: Wind { east: 3, south: -2 })
  pilot.obey(
    each(
      Order.fly_task,
      Order.go_to(:place(first_stop)),
      Order.go_to(:cloud(thermal_at(first_stop, ends: 40))),
      Order.land_at(strip),
    )
  )

  var earlier = List<Pilot>()
  while not pilot.is_diverting() {
    earlier.push(pilot)
    _ = pilot.advance(earlier.size)
  }

  for now, before in earlier {
    (ahead, ticks_left) = (next_leg(before, now), earlier.size - now)
    expect ahead.time_to_diversion() == if ticks_left <= 90 { ticks_left } else { none }
    if ticks_left <= 90 {
      expect ahead.is_diversion() and ahead.end() == pilot.flight.fix
    }
  }
}

test "an order comes out the same whether or not the wait in the queue is flown first" {
  // The second tow begins 89 ticks after the first, so some turns come too late.
  start = each(0, last_tow - 90, last_tow - 89)
  clouds = [50, 89, 90, 91, 1000].map(life => thermal_at(km(17.0, 20.0), ends: start + life))
  var day = small_day(km(1.0, 20.0), thermals: clouds)
  for _ in 0..start { day.advance() }
  for pilot in 0..each(0..=3) { day.order(pilot, :go_to(:place(club.at))) }
  for _ in 0..each(0, 1, 70) { day.advance() }
  orders = clouds.map(cloud => Order.go_to(:cloud(cloud)))
    + [Order.go_to(:place(strip.at)), Order.fly_task]
  for pilot in 0..3 {
    at_turn = after_queueing(day, pilot)
    expect at_turn.can_tow(pilot) == (at_turn.tug == :ready and at_turn.queue.first() == pilot)
    for order in orders {
      expect try_out(at_turn, pilot, order) == try_out(day, pilot, order)
    }
  }
}

test "a route that's flown once is still right at every later tick, on the ground and in the air" {
  cloud = thermal_at(km(17.0, 20.0), ends: each(50, 200, 1000))
  var day = small_day(km(1.0, 20.0), thermals: [cloud, thermal_at(km(20.0, 24.0))])
  day.order(0, :go_to(:place(club.at)))
  for stop in [Stop.cloud(cloud), :place(km(each(14.0, 1.0), 22.0)), :place(km(15.0, 18.0))] {
    day.order(1, :add(stop))
  }

  if each(true, false) { day.order(1, :land_after(club)) }
  route = whole_route_after_wait(day, 1)
  while day.queue.has(1) or day.pilots[1].is_flying() {
    leg = next_leg(day.pilots[1], day.tick)
    (kept, fresh) = (rest_of_route(route, leg), rest_of_route(whole_route_after_wait(day, 1), leg))
    expect (kept.start, kept.track, kept.outcome) == (fresh.start, fresh.track, fresh.outcome)
    expect kept.start == if day.queue.has(1) { 90 } else { day.tick }
    if leg.time_to_diversion() is not none { expect kept == leg }
    day.advance()
  }
}

test "an addition comes out the same too, whether the first cloud lasts, is replaced or is dropped" {
  (first, later) = (thermal_at(km(17.0, 20.0), ends: each(50, 1000)), thermal_at(club.at, ends: 60))
  others = [thermal_at(km(2.0, 20.0)), thermal_at(km(20.0, 26.0)), thermal_at(km(20.0, 24.0))]
  var day = small_day(km(1.0, 20.0), thermals: [first, later] + others[..each(1, 3)])
  day.order(0, :go_to(:place(club.at)))
  day.order(1, :go_to(:cloud(first)))
  at_turn = after_queueing(day, 1)
  for order in day.clouds().map(cloud => Order.go_to(:cloud(cloud)))
      + [Order.go_to(:place(strip.at)), :land_at(club)] {
    expect try_out(at_turn, 1, order.added()) == try_out(day, 1, order.added())
    expect try_out(at_turn, 1, order) == try_out(day, 1, order)
  }
}
