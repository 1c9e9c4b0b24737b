// These play whole days over the real map.
import random
import ../rules/clock { minutes, sunset }
import ../rules/order { Order }
import ../rules/space { Point }

// A plain strategy: when a pilot is getting low, send them to the thermal that's most on their way.
fn advice(day: Day, pilot: Pilot) -> Order? {
  if not pilot.is_flying() { return :fly_task }
  if pilot.route.has_stops() { return none }
  if pilot.flight.phase is :landing(landing) and not landing.is_diversion { return none }
  here = pilot.flight.fix
  goal = pilot.task.next()?.at else vale.home.at
  var near = day.clouds().filter(thermal => {
    here.height < thermal.top - 200 * meter and here.at.is_within(18_000, thermal.place(day.tick))
  })

  near.sort_by(thermal => {
    place = thermal.place(day.tick)
    space.whole(0.6 * here.at.distance_to(place) + place.distance_to(goal))
  })

  :go_to(
    :cloud(try near.first_where(thermal => pays_off(pilot, :go_to(:cloud(thermal)), day.tick)))
  )
}

fn pays_off(take pilot: Pilot, order: Order, now: Int) -> Bool {
  pilot.obey(order)
  var tick = now, circled = 0
  while pilot.route.has_stops() and circled < minutes(2) {
    tick += 1
    _ = pilot.advance(tick)
    if pilot.flight.phase is :circling { circled += 1 }
  }

  circled == minutes(2)
}

fn at_noon(number: Int) -> Day { briefings[number].begin(vale.survey()) }

// Plays out the day, and lets the player act after each tick.
fn played(take day: Day, player: fn(edit Day)) -> Day {
  while not day.is_over() {
    day.advance()
    player(edit day)
  }

  day
}

// The player looks at each pilot once a minute, if they'd take an order.
fn pilot_to_see_to(day: Day) -> Int? {
  pilot = day.tick % minutes(1)
  if pilot < day.pilots.size and day.can_order(pilot) { pilot } else { none }
}

fn with_all_queued(take day: Day) -> Day {
  for pilot in 0..day.pilots.size { day.order(pilot, :fly_task) }
  day
}

// Everyone asks for a tow at noon, and then does as the coach says.
fn coached(number: Int, coach: fn(Day, Pilot) -> Order?) -> Day {
  played(with_all_queued(at_noon(number)), day => {
    pilot = pilot_to_see_to(day) else return
    if coach(day, day.pilots[pilot]) is some(order) { day.order(pilot, order) }
  })
}

test "every task of every day can be completed" {
  set_time_limit(120s)
  day = coached(each(0..briefings.size), advice)
  expect day.pilots.all(pilot => pilot.has_completed()) and day.tick <= sunset
}

test "no task completes itself" {
  set_time_limit(120s)
  day = coached(each(0..briefings.size), (_, _) => none)
  expect not day.pilots.any(pilot => pilot.has_completed())
}

fn whim(day: Day, edit rng: random.Rng) -> Order? {
  match rng.below(12) {
    0 => :go_to(:place(Point { x: rng.below(vale.corner.x), y: rng.below(vale.corner.y) }))
    1 => :land_at(try rng.choice(vale.fields))
    2 => :go_to(:cloud(try rng.choice(day.clouds())))
    3 | 4 => :fly_task
    else => none
  }
}

test "whatever they're told, everyone is down in a field by sunset" {
  set_time_limit(120s)
  var rng = random.new(each(1, 2))
  day = coached(
    each(0..briefings.size),
    (now, pilot) => whim(now, edit rng) else advice(now, pilot),
  )
  expect day.tick <= sunset
  for pilot in day.pilots {
    expect vale.fields.any(field => field.at == pilot.flight.fix.at)
  }

  for trace in day.traces {
    expect trace.all(sample => day.world.clearance(sample.fix) >= 0)
  }
}

test "whatever is added to their routes, everyone is down by sunset with no stops left" {
  set_time_limit(120s)
  var rng = random.new(3)
  day = coached(each(0..briefings.size), (now, pilot) => {
    if rng.below(10) == 0 and rng.choice(pilot.turns_left()) is some(point) {
      return :add(:turn(point))
    }

    (whim(now, edit rng) else advice(now, pilot))?.added()
  })

  expect day.tick <= sunset and day.pilots.all(pilot => pilot.route.stops().is_empty())
}

// The sum of every place and height in the traces. A test that pins it notices any change to how
// pilots fly, so it needs new figures whenever such a change is meant.
fn fingerprint(day: Day) -> Int {
  fixes = day.traces.flat_map(trace => trace.map(sample => sample.fix))
  fixes.sum(fix => fix.at.x + fix.at.y + fix.height)
}

// Everyone has one tow and then takes advice, and the hurriers keep pressing Hurry at random.
fn hurried(number: Int, hurriers: [Int]) -> Day {
  var rng = random.new(4)
  played(with_all_queued(at_noon(number)), day => {
    for pilot in hurriers {
      if rng.below(20) == 0 {
        day.set_hurry(pilot, not day.pilots[pilot].flight.is_hurrying)
      }
    }

    pilot = pilot_to_see_to(day) else return
    if day.pilots[pilot].is_flying() and advice(day, day.pilots[pilot]) is some(order) {
      day.order(pilot, order)
    }
  })
}

test "a pilot who never hurries flies their recorded flight, whoever else hurries" {
  set_time_limit(120s)
  (number, recorded) =
    each((0, 192_255_639), (1, 326_990_460), (2, 534_411_354), (3, 429_823_600), (4, 1_046_914_315))

  (calm, mixed) = (hurried(number, []), hurried(number, [0, 2]))
  expect fingerprint(calm) == recorded
  for pilot, trace in mixed.traces {
    expect (trace == calm.traces[pilot]) == (pilot is not 0 | 2)
    expect trace.all(sample => mixed.world.clearance(sample.fix) >= 0)
  }

  expect mixed.tick <= sunset
}

test "random orders, additions and Undos of stops give the recorded flights" {
  set_time_limit(120s)
  (number, recorded) =
    each((0, 118_961_902), (1, 113_581_542), (2, 159_897_273), (3, 243_925_390), (4, 185_881_560))

  var rng = random.new(5)
  evening = played(at_noon(number), day => {
    pilot = pilot_to_see_to(day) else return
    if day.pilots[pilot].route.field() is none and rng.below(8) == 0 { day.undo(pilot) }
    if (whim(day, edit rng) else advice(day, day.pilots[pilot])) is some(order) {
      day.order(pilot, if rng.below(4) == 0 { order } else { order.added() })
    }
  })

  expect fingerprint(evening) == recorded
}
