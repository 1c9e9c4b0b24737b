// These press Tow all through the five days, and compare what follows with a slow model. The model
// aims a tow at every cloud, and plays out the day.
import ../rules/clock { last_tow, minutes }
import ../rules/day { Day }
import ../rules/pilot { Order }
import ../rules/space { meter }
import ../rules/weather { Thermal }
import ./season { briefings }
import ./vale

// The height that's gained off the tow before the pilot says that they've left a cloud. It's none
// if they divert first.
fn first_climb(take day: Day, pilot: Int, order: Order) -> Int? {
  day.order(pilot, order)
  var climbed = 0
  loop {
    (before, heard) = (day.pilots[pilot].flight, day.radio.size)
    day.advance()
    for call in day.radio[heard..] {
      if call.news is :topped_out | :lift_died { return climbed }
      if call.news is :diverting(_) { return none }
    }

    if before.is_soaring() {
      climbed += max(0, day.pilots[pilot].flight.fix.height - before.fix.height)
    }
  }
}

fn is_enough(climbed: Int?) -> Bool { climbed is some(height) and height >= 100 * meter }

fn model_choice(day: Day, pilot: Int) -> Thermal? {
  serving = day.clouds().filter(cloud => {
    day.tick < cloud.ends and is_enough(first_climb(copy day, pilot, :climb(cloud)))
  })

  lasting = serving.filter(cloud => cloud.ends - day.tick > minutes(12))
  candidates = if lasting.is_empty() { serving } else { lasting }
  candidates.min_by(cloud => cloud.place(day.tick).distance_to(vale.home.at))
}

// Keeps to the model, and climbs or else says that there's no cloud.
fn check_tow(day: Day, pilot: Int) {
  var towed = copy day
  towed.order(pilot, :fly_task)
  towed.advance()
  calls = towed.radio.map(call => call.news)
  if model_choice(day, pilot) is some(cloud) {
    expect towed.pilots[pilot].stops == [:cloud(cloud)] and calls.is_empty()
    expect is_enough(first_climb(day, pilot, :fly_task))
  } else {
    expect towed.pilots[pilot].stops.is_empty() and calls == [:no_cloud]
  }

  // Wherever they then run out of margin, they keep 30 m until they're over a field.
  while towed.pilots[pilot].is_flying() {
    towed.advance()
    fix = towed.pilots[pilot].flight.fix
    if towed.pilots[pilot].is_diverting() and not vale.fields.any(field => field.at == fix.at) {
      expect towed.world.clearance(fix) >= 30 * meter
    }
  }
}

// With 1 here, it tries all 6,600 tows.
const minutes_between_tows = 5

test "Tow chooses as the model does, and the pilot then climbs 100 m before any diversion" {
  set_time_limit(120s)
  var day = briefings[each(0..briefings.size)].begin(vale.survey())
  while day.tick < last_tow {
    for pilot in 0..day.pilots.size { check_tow(day, pilot) }
    for _ in 0..minutes(minutes_between_tows) { day.advance() }
  }
}
