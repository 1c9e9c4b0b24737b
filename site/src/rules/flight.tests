import ./fixtures { above, club, country, meadow, trainer }
import ./reach
import ./space { km }
import ./world { Wind }

// A glider that has just come off the tow, 720 m above the club.
fn released(world: World) -> Flight {
  var flight = Flight(Frozen.of(world), trainer)
  flight.launch()
  while flight.phase is :towed { flight.follow_tug(club.at) }
  flight
}

fn glide_until_diverted(edit flight: Flight, target: Point) {
  while flight.is_soaring() { flight.glide_toward(target) }
}

fn land(edit flight: Flight) {
  while flight.phase is :landing(_) { flight.continue_landing() }
}

test "a pilot who flies away from every field turns back when the margin runs out" {
  var flight = released(country())
  expect flight.fix == above(club.at, 720)

  // Of the 570 m of margin, half goes on the way out and half on the way back.
  for _ in 0..57 { flight.glide_toward(km(0.0, 20.0)) }
  expect flight.is_soaring() and flight.fix == above(km(14.3, 20.0), 435)
  flight.glide_toward(km(0.0, 20.0))
  expect not flight.is_soaring() and not flight.can_break_off()
  land(edit flight)
  expect flight.phase == :parked(club) and flight.fix == above(club.at, 0)
}

test "a pilot who drifts away while circling turns back when the margin runs out" {
  var flight = released(country(wind: Wind { east: -5 }))

  // The lift just holds 720 m, and each tick drifts 20 m. The way back covers 80 m for each 5 m of
  // height, so the 570 m of margin lasts for 9,120 m.
  for _ in 0..456 { flight.circle(5 * meter) }
  expect flight.phase == :circling and flight.fix == above(km(10.88, 20.0), 720)
  flight.circle(5 * meter)
  expect flight.is_diverting() and flight.fix == above(km(10.96, 20.0), 715)
  land(edit flight)
  expect flight.phase == :parked(club)
}

test "a pilot who has gone too far to get home lands at a farm" {
  var flight = released(country())
  flight.circle(335 * meter)
  glide_until_diverted(edit flight, meadow.at)
  land(edit flight)
  expect flight.phase == :parked(meadow)
}

test "a pilot turns away from a ridge, and can go on once it's behind them" {
  var flight = released(country(ridge: 1500))
  flight.circle(785 * meter)
  glide_until_diverted(edit flight, km(50.0, 20.0))
  expect 29_000 < flight.fix.at.x < 30_000
  for _ in 0..10 { flight.continue_landing() }
  flight.break_off()
  expect flight.is_soaring()
}

test "a final glide isn't begun unless it keeps the reserve" {
  // Meadow is 165 ticks away, which costs 825 m.
  var flight = released(country())
  flight.circle(259 * meter)
  expect not flight.try_to_land(meadow)
  flight.circle(6 * meter)
  expect flight.try_to_land(meadow)
}

test "a tow that's sent far downwind stops short, with a margin" {
  var flight = Flight(Frozen.of(country(wind: Wind { east: -10 })), trainer)
  flight.launch()
  while flight.phase is :towed { flight.follow_tug(km(0.0, 20.0)) }
  expect flight.fix.height == 720 * meter and 15_500 < flight.fix.at.x < 16_000
}

test "the outline's edge stays put while the glider flies at it" (wind: Wind, direction: u8) {
  world = country(wind: wind, ridge: 400)
  var flight = released(world)
  bearing = Int(direction) % 48 * 360 * reach.degree / 48
  edge = reach.corner_on(world, trainer, flight.fix, bearing).at
  for _ in 0..20 { flight.glide_toward(edge) }
  expect flight.is_soaring()

  // A glide takes a whole number of ticks, so the edge may move by the length of one.
  expect reach.corner_on(world, trainer, flight.fix, bearing).at.is_within(160, edge)
}
