import random
import ./rules/fixtures { above, club, off_tow, small_day, thermal_at }
import ./rules/forecast { try_out, whole_route }
import ./rules/space { km }

fn label_on(order: Order) -> (Text, Bool) {
  var pilot = off_tow([km(1.0, 20.0)])
  pilot.obey(order)
  found = label(pilot, order, whole_route(pilot, 0))
  (found.text, found.is_good)
}

test "a cloud is judged by how much of a climb the pilot would really get" {
  expect label_on(:go_to(:cloud(thermal_at(km(17.0, 20.0))))) == ("Climb 915 m at 2.0 m/s", true)
  expect label_on(:go_to(:cloud(thermal_at(km(17.0, 20.0), ends: 38))))
    == ("Climb 80 m at 2.0 m/s", true)
  expect label_on(:go_to(:cloud(thermal_at(km(17.0, 20.0), ends: 20))))
    == ("No climb left by then", false)
  expect label_on(:go_to(:cloud(thermal_at(km(9.0, 20.0)))))
    == ("Too low: would divert to Club", false)
}

test "a tow is judged as it would go after the wait in the queue" {
  brief = Order.go_to(:cloud(thermal_at(km(20.0, 20.0), ends: 80)))
  var day = small_day(km(1.0, 20.0))
  expect label(day.pilots[1], brief, try_out(day, 1, brief)).text == "Climb 160 m at 2.0 m/s"
  day.order(0, :fly_task)
  expect label(day.pilots[1], brief, try_out(day, 1, brief)).text == "The tow would come too late"
}

test "a pilot who has no margin says so" {
  var day = small_day(km(1.0, 20.0))
  day.order(0, :fly_task)
  while not day.pilots[0].is_diverting() { day.advance() }
  order = Order.go_to(:place(km(10.0, 10.0)))
  expect label(day.pilots[0], order, try_out(day, 0, order))
    == bad("Too low to do anything but land")
}

test "a turning point on the way doesn't make home look within reach" {
  var pilot = off_tow([km(39.0, 20.0), km(35.0, 20.0)]), tick = 0
  pilot.obey(:go_to(:cloud(thermal_at(club.at))))
  while pilot.task.rounded.is_empty() {
    tick += 1
    _ = pilot.advance(tick)
  }

  // The glide to the club would cost 875 m.
  expect pilot.flight.fix == above(km(37.5, 20.0), 625)
  pilot.obey(:land_at(club))
  expect label(pilot, :land_at(club), whole_route(pilot, tick))
    == bad("Too low: would divert to Strip")
}

fn somewhere_near_the_club(edit rng: random.Rng) -> Point {
  Point { x: rng.between(14_000, 34_000), y: rng.between(18_000, 24_000) }
}

// Flies the order, and gives the label that would have been true. It uses no forecast.
fn with_hindsight(take day: Day, order: Order) -> Text {
  day.order(0, order)
  var climbed = 0
  loop {
    before = day.pilots[0].flight
    day.advance()
    pilot = day.pilots[0]
    if before.is_soaring() {
      climbed += max(0, pilot.flight.fix.height - before.fix.height)
    }

    if pilot.flight.phase is :landing(landing) and landing.is_diversion {
      field = landing.approach.field
      if order != :land_at(field) { return "Too low: would divert to {field.name}" }
    }

    match order {
      :land_at(_) if pilot.parked_at() is some(field) => return if field == club {
        "Land at home"
      } else {
        "Land out at {field.name}"
      }
      :go_to(:place(place)) if before.is_soaring() and before.fix.at == place =>
        return "Pass here at {meters(before.fix.height)}"
      :go_to(:cloud(_)) if pilot.route.stops().is_empty() and climbed < meter =>
        return "No climb left by then"
      :go_to(:cloud(_)) if pilot.route.stops().is_empty() =>
        return "Climb {meters(climbed)} at 2.0 m/s"
      else => continue
    }
  }
}

test "every label says what then comes of the order" {
  var rng = random.new(each(0..30))
  thermals = List.filled_by(3, _ => {
    thermal_at(somewhere_near_the_club(edit rng), ends: rng.between(100, 500))
  })

  var day = small_day(somewhere_near_the_club(edit rng), thermals: thermals)
  day.order(0, :fly_task)
  day.advance()
  while day.pilots[0].is_flying() and day.can_order(0) {
    rising = thermals.filter(thermal => thermal.is_rising(day.tick))
    orders = day.world.fields.map(field => Order.land_at(field))
      + rising.map(thermal => Order.go_to(:cloud(thermal)))
      + [Order.go_to(:place(somewhere_near_the_club(edit rng)))]
    for order in orders {
      expect label(day.pilots[0], order, try_out(day, 0, order)).text == with_hindsight(day, order)
    }

    for _ in 0..25 { day.advance() }
  }
}

test "a pilot who gives up a landing for a distant cloud isn't climbing yet" {
  thermal = thermal_at(km(16.0, 20.0))
  var day = small_day(km(21.0, 20.0))
  day.order(0, :fly_task)
  while day.pilots[0].flight.phase is not :landing(_) { day.advance() }
  day.order(0, :go_to(:cloud(thermal)))
  expect status(day, 0) == "Gliding to a cloud"
}

test "a card says that a pilot is climbing all through a climb, and only under a live cloud" {
  breeze = Wind { east: each(0, -5, 5) }
  thermal = thermal_at(km(each(20.0, 16.0, 13.0), 20.0), ends: each(30, 100, 1000), wind: breeze)
  var day = small_day(km(1.0, 20.0), wind: breeze)
  day.order(0, :go_to(:cloud(thermal)))
  for _ in 0..300 {
    before = day.pilots[0].flight
    day.advance()
    fix = day.pilots[0].flight.fix
    if status(day, 0).starts_with("Climbing") {
      // That's the thermal's 300 m, and a tick's drift.
      expect day.tick < thermal.ends and fix.at.is_within(320, thermal.place(day.tick))
    } else if before.is_soaring() {
      expect fix.height < before.fix.height
    }
  }
}
