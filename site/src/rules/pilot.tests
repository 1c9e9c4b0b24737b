import ./fixtures { above, club, fly, off_tow, strip, thermal_at }
import ./space { km, meter }
import ./task { TurningPoint }
import ./world { Wind }

fn news_of(heard: [(Int, News)]) -> List<News> { heard.map(((_, news)) => news) }

test "a pilot flies a short task unaided" {
  var pilot = off_tow([km(15.0, 20.0)])
  expect news_of(fly(edit pilot, 0, 199)) == [:rounded("Mill"), :final_glide(club), :landed(club)]
  expect pilot.has_completed() and not pilot.can_launch()
}

test "a longer task fails without a climb, and succeeds with one" {
  var unaided = off_tow([km(8.0, 20.0)])
  expect news_of(fly(edit unaided, 0, 499)) == [:diverting(club), :landed(club)]
  expect not unaided.has_completed() and unaided.can_launch()

  var helped = off_tow([km(8.0, 20.0)])
  helped.obey(:go_to(:cloud(thermal_at(km(17.0, 20.0)))))
  expect news_of(fly(edit helped, 0, 499))
    == [:topped_out, :rounded("Mill"), :final_glide(club), :landed(club)]
}

test "a pilot climbs at the thermal's rate less their own sink, and drifts with it" {
  wind = Wind { east: 5 }
  var pilot = off_tow([km(8.0, 20.0)], wind: wind)
  pilot.obey(:go_to(:cloud(thermal_at(club.at, wind: wind))))
  _ = fly(edit pilot, 1, 50)
  expect pilot.flight.fix == above(km(21.0, 20.0), 720 + 50 * 8)
  _ = fly(edit pilot, 51, 98)
  expect pilot.flight.fix.height == 1500 * meter
}

test "drifting into the next zone while circling rounds it, and drifting into a later one doesn't" {
  wind = Wind { east: 5 }
  var pilot = off_tow([km(22.0, 20.0), km(19.0, 20.0)], wind: wind)
  pilot.obey(:go_to(:cloud(thermal_at(club.at, wind: wind))))

  // At 20 m a tick, the 25th is the first in the next zone and the last in the later one.
  expect news_of(fly(edit pilot, 1, 49)) == [:rounded("Mill")] and pilot.flight.phase == :circling
  expect pilot.task.rounded == [Rounding { at: km(20.5, 20.0), tick: 25 }]
}

test "a turning point that's on the way counts during a landing" {
  var pilot = off_tow([km(1.0, 20.0)])
  expect news_of(fly(edit pilot, 0, 59)) == [:diverting(club)]
  pilot = Pilot(pilot.flight, Task([TurningPoint { name: "Barn", at: km(18.0, 20.0) }]))
  expect news_of(fly(edit pilot, 60, 199)) == [:rounded("Barn"), :landed(club)]
}

test "a pilot leaves a thermal that has died" {
  var pilot = off_tow([km(8.0, 20.0)])
  pilot.obey(:go_to(:cloud(thermal_at(club.at, ends: 10))))
  expect news_of(fly(edit pilot, 0, 10)) == [:lift_died]
  expect pilot.flight.fix == above(km(19.9, 20.0), 795)
}

test "a pilot with no margin won't be talked out of landing" {
  var pilot = off_tow([km(8.0, 20.0)])
  expect news_of(fly(edit pilot, 0, 59)) == [:diverting(club)]
  pilot.obey(:go_to(:cloud(thermal_at(km(14.0, 20.0)))))
  expect news_of(fly(edit pilot, 60, 199)) == [:landed(club)]
}

test "a pilot who's landing takes orders with 50 m of margin, but not with a centimeter less" {
  // Even from overhead, a glide to the club takes a tick, which costs 5 m.
  (height, takes_orders) = each((205 * meter, true), (205 * meter - 1, false))

  // Sinking air brings the glider down to that height, right over the club.
  var flight = off_tow([]).flight
  flight.circle(height - 715 * meter)
  expect flight.try_to_land(club) and flight.fix.height == height

  var pilot = Pilot(flight, Task([]))
  pilot.obey(:go_to(:place(strip.at)))
  expect pilot.flight.is_soaring() == takes_orders
  expect (pilot.route.has_stops()) == takes_orders
}

test "a pilot who's told to land still means to after a climb" {
  var pilot = off_tow([km(8.0, 20.0)])
  pilot.obey(:land_at(strip))
  pilot.obey(:go_to(:cloud(thermal_at(club.at))))
  expect news_of(fly(edit pilot, 0, 499)) == [:topped_out, :final_glide(strip), :landed(strip)]
  expect not pilot.is_listening()
}

test "a pilot who's told to land at a field that's too far makes for it, and not for the task" {
  var pilot = off_tow([km(8.0, 20.0)])
  pilot.obey(:land_at(strip))
  expect fly(edit pilot, 0, 9).is_empty() and pilot.flight.fix == above(km(21.0, 20.0), 670)
}

test "a thermal lifts a glider that's within 300 m of its middle" {
  (east, meters) = each((20.3, 728), (20.301, 715))
  var pilot = off_tow([km(8.0, 20.0)])
  pilot.obey(:go_to(:cloud(thermal_at(km(east, 20.0)))))
  _ = pilot.advance(0)
  expect pilot.flight.fix.height == meters * meter
}

test "a second launch starts the task again" {
  var pilot = off_tow([km(17.0, 20.0), km(2.0, 20.0)])
  _ = fly(edit pilot, 0, 199)
  expect pilot.is_home() and pilot.task.rounded.size == 1
  expect pilot.turns_left() == pilot.task.points
  pilot.launch()
  expect pilot.task.rounded.is_empty()
}

test "Hurry leaves a climb as it is, and outlasts orders, stops and turning points" {
  var calm = off_tow([km(17.0, 20.0), km(1.0, 20.0)])
  var hurried = copy calm
  hurried.set_hurry(true)
  for order in [
    Order.go_to(:cloud(thermal_at(club.at))),
    :add(:place(km(13.8, 20.0))),
    :land_after(club),
  ] {
    calm.obey(order)
    hurried.obey(order)
  }

  for tick in 0..98 {
    expect hurried.advance(tick) == calm.advance(tick) and hurried.flight.fix == calm.flight.fix
  }

  expect news_of(fly(edit hurried, 98, 147)) == [:topped_out, :rounded("Mill")]
  expect hurried.flight.fix == above(km(13.8, 20.0), 1500 - 50 * 7)
  expect news_of(fly(edit hurried, 148, 197)) == [:final_glide(club)]
  expect hurried.flight.fix == above(club.at, 1500 - 100 * 7)
}
