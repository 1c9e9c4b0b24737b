// Tows over the real map: single ones on a fresh day, and then all through the five days.
import ../rules/clock { last_tow, minutes }
import ../rules/day { Call, Day }
import ../rules/first_cloud { serves }
import ../rules/order { Order }
import ../rules/space { km, meter }
import ../rules/weather { Thermal }
import ../words { status, tug_status }
import ./flying { cloud_at, day_at, noon, wait_until }
import ./season { Member, briefings }
import ./vale

// Flies until the pilot gives up their cloud, and gives the meters that they gained off the tow.
fn climb(edit day: Day, pilot: Int) -> Int {
  var climbed = 0
  while day.pilots[pilot].route.has_stops() {
    before = day.pilots[pilot].flight
    day.advance()
    if before.is_soaring() {
      climbed += max(0, day.pilots[pilot].flight.fix.height - before.fix.height)
    }
  }

  climbed / meter
}

test "Tow chooses for each pilot a cloud that they can climb in" {
  (title, minute, member, place, meters) = each(
    ("Over the Edge", 0, Member.bram, km(38.3, 29.9), 526),
    ("Over the Edge", 0, Member.dev, km(25.6, 28.9), 959),
    ("First Saturday", 3, Member.cleo, km(40.2, 41.5), 905),
  )

  (start, pilot) = day_at(title, 12, minute, member)
  var day = copy start
  day.order(pilot, :fly_task)
  day.advance()
  expect day.pilots[pilot].route.stops() == [:cloud(cloud_at(start, place))]
    and day.radio.is_empty()
  expect climb(edit day, pilot) == meters
}

test "Bram gets a cloud that won't last, since none that will last serves him" {
  (day, bram) = day_at("Over the Edge", 12, 0, :bram)
  lasting = day.clouds().filter(cloud => cloud.is_rising(minutes(12)))
  expect lasting.has(cloud_at(day, km(25.6, 28.9)))
  expect not lasting.any(cloud => serves(day.pilots[bram], cloud, 0))
}

test "Cleo's nearest cloud serves but won't last, and the next will last but doesn't serve" {
  (day, cleo) = day_at("First Saturday", 12, 3, :cleo)
  (brief, far) = (cloud_at(day, km(39.5, 32.5)), cloud_at(day, km(39.6, 22.4)))
  expect serves(day.pilots[cleo], brief, day.tick) and (brief.ends - day.tick) / minutes(1) == 11
  expect far.is_rising(day.tick + minutes(12)) and not serves(day.pilots[cleo], far, day.tick)
}

test "when no cloud serves, Ada says so and is towed toward the Abbey, unless she was aimed" {
  (start, ada) = day_at("First Saturday", 14, 39, :ada)
  var towed = copy start, aimed = copy start
  cloud = cloud_at(start, km(24.5, 43.5))
  towed.order(ada, :fly_task)
  aimed.order(ada, :go_to(:cloud(cloud)))
  for _ in 0..30 {
    towed.advance()
    aimed.advance()
  }

  // The Abbey is to the north-northeast, and that cloud to the southwest.
  expect towed.radio == [Call { tick: start.tick, pilot: ada, news: :no_cloud }]
  expect towed.pilots[ada].target(towed.tick) == vale.abbey.at
  expect towed.pilots[ada].flight.fix.at.y < 30_000
  expect aimed.radio.is_empty() and aimed.pilots[ada].route.stops() == [:cloud(cloud)]
  expect aimed.pilots[ada].flight.fix.at.x < 36_000
}

test "the towplane comes home slowly into the wind, quickly with it, and never in under 2 minutes" {
  // That's 6,468 m at 23 m/s, 5,428 m at 37 m/s, and 1,000 m, which would only take 11 ticks.
  (mark, release, ticks) = each((58.0, 44.468, 71), (18.0, 32.572, 37), (39.0, 39.0, 30))
  (start, elsa) = day_at("Stiff Westerly", 12, 0, :elsa)
  var day = start
  day.order(elsa, :go_to(:place(km(mark, 32.0))))
  while day.tug is not :returning(_, _, _) { day.advance() }
  expect day.pilots[elsa].flight.fix.at == km(release, 32.0)
  expect day.tug == :returning(km(release, 32.0), day.tick, day.tick + ticks)
  for _ in 1..ticks { day.advance() }
  expect day.tug != :ready
  day.advance()
  expect day.tug == :ready
}

test "the last tow is finished after five o'clock, and then the towplane is put away" {
  var day = noon()
  wait_until(edit day, 4 * 60 + 58)
  for pilot in 0..2 { day.order(pilot, :fly_task) }
  wait_until(edit day, 5 * 60)
  expect [0, 1, 2].map(pilot => status(day, pilot)) == ["On tow", "Home", "Home"]
  members = briefings[0].entries.map(entry => entry.member)
  expect tug_status(day, members) == "Towing Ada"
  wait_until(edit day, 5 * 60 + 3)
  expect tug_status(day, members) == "Put away for the night"
}

// The rest compares Tow with a slow model, which aims a tow at every cloud and plays out the day.

// The height that's gained off the tow before the pilot says that they've left a cloud. It's none
// if they divert first.
fn first_climb(take day: Day, pilot: Int, order: Order) -> Int? {
  day.order(pilot, order)
  var climbed = 0
  loop {
    (before, heard) = (day.pilots[pilot].flight, day.radio.size)
    day.advance()
    for call in day.radio[heard..] {
      if call.news is :topped_out | :lift_died { return climbed }
      if call.news is :diverting(_) { return none }
    }

    if before.is_soaring() {
      climbed += max(0, day.pilots[pilot].flight.fix.height - before.fix.height)
    }
  }
}

fn is_enough(climbed: Int?) -> Bool { climbed is some(height) and height >= 100 * meter }

fn model_choice(day: Day, pilot: Int) -> Thermal? {
  serving = day.clouds().filter(cloud => {
    day.tick < cloud.ends and is_enough(first_climb(copy day, pilot, :go_to(:cloud(cloud))))
  })

  lasting = serving.filter(cloud => cloud.ends - day.tick > minutes(12))
  candidates = if lasting.is_empty() { serving } else { lasting }
  candidates.min_by(cloud => cloud.place(day.tick).distance_to(vale.home.at))
}

// Keeps to the model, and climbs or else says that there's no cloud.
fn check_tow(day: Day, pilot: Int) {
  var towed = copy day
  towed.order(pilot, :fly_task)
  towed.advance()
  calls = towed.radio.map(call => call.news)
  if model_choice(day, pilot) is some(cloud) {
    expect towed.pilots[pilot].route.stops() == [:cloud(cloud)] and calls.is_empty()
    expect is_enough(first_climb(day, pilot, :fly_task))
  } else {
    expect towed.pilots[pilot].route.stops().is_empty() and calls == [:no_cloud]
  }

  // Wherever they then run out of margin, they keep 30 m until they're over a field.
  while towed.pilots[pilot].is_flying() {
    towed.advance()
    fix = towed.pilots[pilot].flight.fix
    if towed.pilots[pilot].is_diverting() and not vale.fields.any(field => field.at == fix.at) {
      expect towed.world.clearance(fix) >= 30 * meter
    }
  }
}

// With 1 here, it tries all 6,600 tows.
const minutes_between_tows = 5

test "Tow chooses as the model does, and the pilot then climbs 100 m before any diversion" {
  set_time_limit(120s)
  var day = briefings[each(0..briefings.size)].begin(vale.survey())
  while day.tick < last_tow {
    for pilot in 0..day.pilots.size { check_tow(day, pilot) }
    for _ in 0..minutes(minutes_between_tows) { day.advance() }
  }
}
