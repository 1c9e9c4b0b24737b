import ./fixtures { above, club, country, meadow, released, trainer }
import ./reach
import ./space { km }
import ./world { Wind }

fn glide_until_diverted(edit flight: Flight, target: Point) {
  while flight.is_soaring() { flight.glide_toward(target) }
}

fn land(edit flight: Flight) {
  while flight.phase is :landing(_) { flight.continue_landing() }
}

test "a pilot who flies away from every field turns back when the margin runs out" {
  var flight = released(country())
  expect flight.fix == above(club.at, 720)

  // Of the 570 m of margin, half goes on the way out and half on the way back.
  for _ in 0..57 { flight.glide_toward(km(0.0, 20.0)) }
  expect flight.is_soaring() and flight.fix == above(km(14.3, 20.0), 435)
  flight.glide_toward(km(0.0, 20.0))
  expect not flight.is_soaring() and not flight.can_break_off()
  land(edit flight)
  expect flight.phase == :parked(club) and flight.fix == above(club.at, 0)
}

test "a pilot who drifts away while circling turns back when the margin runs out" {
  var flight = released(country(wind: Wind { east: -5 }))

  // The lift just holds 720 m, and each tick drifts 20 m. The way back covers 80 m for each 5 m of
  // height, so the 570 m of margin lasts for 9,120 m.
  for _ in 0..456 { flight.circle(5 * meter) }
  expect flight.phase == :circling and flight.fix == above(km(10.88, 20.0), 720)
  flight.circle(5 * meter)
  expect flight.is_diverting() and flight.fix == above(km(10.96, 20.0), 715)
  land(edit flight)
  expect flight.phase == :parked(club)
}

test "a pilot who has gone too far to get home lands at a farm" {
  var flight = released(country())
  flight.circle(335 * meter)
  glide_until_diverted(edit flight, meadow.at)
  land(edit flight)
  expect flight.phase == :parked(meadow)
}

test "a pilot turns away from a ridge, and can go on once it's behind them" {
  var flight = released(country(ridge: 1500))
  flight.circle(785 * meter)
  glide_until_diverted(edit flight, km(50.0, 20.0))
  expect 29_000 < flight.fix.at.x < 30_000
  for _ in 0..10 { flight.continue_landing() }
  flight.break_off()
  expect flight.is_soaring()
}

test "a final glide isn't begun unless it keeps the reserve" {
  // Meadow is 165 ticks away, which costs 825 m.
  var flight = released(country())
  flight.circle(259 * meter)
  expect not flight.try_to_land(meadow)
  flight.circle(6 * meter)
  expect flight.try_to_land(meadow)
}

test "a tow that's sent far downwind stops short, with a margin" {
  var flight = Flight(Frozen.of(country(wind: Wind { east: -10 })), trainer)
  flight.launch()
  while flight.phase is :towed { flight.follow_tug(km(0.0, 20.0)) }
  expect flight.fix.height == 720 * meter and 15_500 < flight.fix.at.x < 16_000
}

test "the outline's edge stays put while the glider flies at it" (wind: Wind, direction: u8) {
  world = country(wind: wind, ridge: 400)
  var flight = released(world)
  bearing = Int(direction) % 48 * 360 * reach.degree / 48
  edge = reach.corner_on(world, trainer, flight.fix, bearing).at
  for _ in 0..20 { flight.glide_toward(edge) }
  expect flight.is_soaring()

  // A glide takes a whole number of ticks, so the edge may move by the length of one.
  expect reach.corner_on(world, trainer, flight.fix, bearing).at.is_within(160, edge)
}

// Hurrying, the trainer covers 124 m in a tick and loses 7 m.
test "a change of speed takes effect at the next tick, in the middle of a glide" {
  var flight = released(country())
  target = km(13.7, 20.0)
  flight.glide_toward(target)
  flight.set_hurry(true)
  expect flight.fix == above(km(19.9, 20.0), 715)
  for _ in 0..25 { flight.glide_toward(target) }
  expect flight.fix == above(km(16.8, 20.0), 715 - 25 * 7)
  flight.set_hurry(false)
  flight.glide_toward(target)
  expect flight.fix == above(km(16.7, 20.0), 715 - 25 * 7 - 5)
}

test "Hurry does nothing on the ground, on tow or in a landing, and is off for the next flight" {
  var flight = Flight(Frozen.of(country()), trainer)
  for _ in 0..2 {
    while not flight.is_soaring() {
      flight.set_hurry(true)
      expect not flight.is_hurrying
      if flight.phase is :towed { flight.follow_tug(club.at) } else { flight.launch() }
    }

    expect not flight.is_hurrying
    flight.set_hurry(true)
    expect flight.try_to_land(club)
    flight.set_hurry(false)
    expect flight.is_hurrying
    land(edit flight)
  }
}

test "Hurry shrinks the outline and the fields in reach, and leaves the margin" {
  // Meadow costs 825 m as usual, and 134 ticks or 938 m in a hurry.
  var flight = released(country())
  flight.circle(153 * meter)
  for (is_on, meters) in [(true, 124 * 124), (false, 173 * 100)] {
    flight.set_hurry(is_on)
    expect flight.can_reach(meadow) == not is_on
    expect flight.margin() == (868 - 5 - 150) * meter
    expect flight.outline()[0].at.is_within(124, Point { x: 20_000 + meters, y: 20_000 })
  }
}

test "a hurried final glide has to keep the reserve at that speed, and is flown at it" {
  var flight = released(country())
  flight.set_hurry(true)
  flight.circle(372 * meter)
  expect not flight.try_to_land(meadow)
  flight.circle(6 * meter)
  expect flight.try_to_land(meadow)
  for _ in 0..134 { flight.continue_landing() }
  expect flight.fix == above(meadow.at, 150)
}

test "a pilot who hurries on their last margin slows down, and gets home as they would have" {
  // They go so far north that a hurried glide back would end in the ground.
  var calm = released(country(wind: Wind { east: each(-5, 0, 5) }))
  calm.circle(3000 * meter)
  target = km(20.0, -90.0)
  var hurried = copy calm
  while calm.is_soaring() {
    hurried = copy calm
    calm.glide_toward(target)
  }

  hurried.set_hurry(true)
  expect hurried.is_hurrying and not hurried.can_reach(club)
  hurried.glide_toward(target)
  expect hurried == calm and hurried.is_diverting() and not hurried.is_hurrying
  land(edit hurried)
  expect hurried.phase == :parked(club)
}
