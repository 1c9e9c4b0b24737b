// Single flights over the real map, each on a fresh day with no orders but the one that's given.
import ../rules/clock { minutes, time_text }
import ../rules/day { Call, Day }
import ../rules/first_cloud { serves }
import ../rules/forecast { try_out, way_ahead }
import ../rules/landing { approach_to }
import ../rules/report { to_fetch }
import ../rules/space { Fix, Point, km, meter }
import ../rules/weather { Thermal }
import ../words { radio_call, verdict }
import ./season { Member, briefings }
import ./vale

// The day at that time with nobody launched yet, and the member's place in its list.
fn day_at(title: Str, hour: Int, minute: Int, member: Member) -> (Day, Int) {
  briefing = briefings.first_where(found => found.title == title) else panic("no such day")
  pilot = briefing.entries.find_where(entry => entry.member == member) else panic("not flying")
  var day = briefing.begin(vale.survey())
  for _ in 0..minutes((hour - 12) * 60 + minute) { day.advance() }
  (day, pilot)
}

// Presses Tow, and returns the day as it stands just before the pilot diverts.
fn until_margin_runs_out(take day: Day, pilot: Int) -> Day {
  day.order(pilot, :fly_task)
  loop {
    var next = copy day
    next.advance()
    if next.pilots[pilot].is_diverting() { return day }
    day = next
  }
}

// In centimeters, or none if the field is out of reach.
fn left_over(day: Day, pilot: Int, name: Str) -> Int? {
  flight = day.pilots[pilot].flight
  field = try vale.fields.first_where(found => found.name == name)
  approach_to(day.world.value, flight.wing, flight.fix, field)?.spare
}

// Flies the diversion, and gives the field that it ends in.
fn diverts_to(edit day: Day, pilot: Int) -> Text? {
  while day.pilots[pilot].is_flying() {
    day.advance()
    fix = day.pilots[pilot].flight.fix
    expect day.world.clearance(fix) >= 30 * meter or vale.fields.any(field => field.at == fix.at)
  }

  day.pilots[pilot].parked_at()?.name
}

test "Dev passes over an airstrip that leaves 21 cm, and has to be fetched from a farm" {
  (start, dev) = day_at("Over the Edge", 15, 20, :dev)
  var day = until_margin_runs_out(start, dev)
  fix = day.pilots[dev].flight.fix
  expect time_text(day.tick) == "15:43" and fix.at == km(58.519, 25.059)
  expect fix.height / meter == 696
  expect left_over(day, dev, "Eastfold Strip") == 21
  expect left_over(day, dev, "Long Acre").map(spare => spare / meter) == 156
  expect diverts_to(edit day, dev) == "Long Acre"
  expect to_fetch(day).map(found => (found.pilot, found.field.name)) == [(dev, "Long Acre")]
}

test "Ada passes over home when it leaves 20 m, and takes an airstrip before a farm" {
  (start, ada) = day_at("Stiff Westerly", 12, 15, :ada)
  var day = until_margin_runs_out(start, ada)
  expect time_text(day.tick) == "12:42"
  expect day.pilots[ada].flight.fix == Fix { at: km(28.054, 19.315), height: 72_560 }
  for (name, meters) in [("Lark Down", 20), ("Norbury Strip", 154), ("Miller's Meadow", 139)] {
    expect left_over(day, ada, name).map(spare => spare / meter) == meters
  }

  expect diverts_to(edit day, ada) == "Norbury Strip"
}

test "home is green when Ada passes it over, but her warning and her label say where she'll go" {
  (start, ada) = day_at("Stiff Westerly", 12, 15, :ada)
  day = until_margin_runs_out(start, ada)
  pilot = day.pilots[ada]
  expect pilot.flight.can_reach(vale.home)
  expect way_ahead(pilot, day.tick).outcome.map(radio_call)
    == "No margin! Diverting to Norbury Strip."
  expect verdict(pilot, :land_at(vale.home), try_out(day, ada, :land_at(vale.home))).text
    == "Too low: would divert to Norbury Strip"
}

test "Ada goes home when it leaves 38 m, though an airstrip would leave more" {
  (start, ada) = day_at("Over the Edge", 13, 40, :ada)
  var day = until_margin_runs_out(start, ada)
  expect time_text(day.tick) == "14:06"
  expect day.pilots[ada].flight.fix == Fix { at: km(44.0, 20.872), height: 61_720 }
  for (name, meters) in [("Lark Down", 38), ("Norbury Strip", 151)] {
    expect left_over(day, ada, name).map(spare => spare / meter) == meters
  }

  expect diverts_to(edit day, ada) == "Lark Down"
}

// The one cloud that's at a place, to the nearest 100 m each way.
pub fn cloud_at(day: Day, place: Point) -> Thermal {
  [cloud] = day.clouds().filter(found => found.place(day.tick).is_within(71, place))
    else panic("no cloud there")
  cloud
}

// Flies until the pilot gives up their cloud, and gives the meters that they gained off the tow.
fn climb(edit day: Day, pilot: Int) -> Int {
  var climbed = 0
  while not day.pilots[pilot].stops.is_empty() {
    before = day.pilots[pilot].flight
    day.advance()
    if before.is_soaring() {
      climbed += max(0, day.pilots[pilot].flight.fix.height - before.fix.height)
    }
  }

  climbed / meter
}

test "Tow chooses for each pilot a cloud that they can climb in" {
  (title, minute, member, place, meters) = each(
    ("Over the Edge", 0, Member.bram, km(38.3, 29.9), 526),
    ("Over the Edge", 0, Member.dev, km(25.6, 28.9), 959),
    ("First Saturday", 3, Member.cleo, km(40.2, 41.5), 905),
  )

  (start, pilot) = day_at(title, 12, minute, member)
  var day = copy start
  day.order(pilot, :fly_task)
  day.advance()
  expect day.pilots[pilot].stops == [:cloud(cloud_at(start, place))] and day.radio.is_empty()
  expect climb(edit day, pilot) == meters
}

test "Bram gets a cloud that won't last, since none that will last serves him" {
  (day, bram) = day_at("Over the Edge", 12, 0, :bram)
  lasting = day.clouds().filter(cloud => cloud.is_rising(minutes(12)))
  expect lasting.has(cloud_at(day, km(25.6, 28.9)))
  expect not lasting.any(cloud => serves(day.pilots[bram], cloud, 0))
}

test "Cleo's nearest cloud serves but won't last, and the next will last but doesn't serve" {
  (day, cleo) = day_at("First Saturday", 12, 3, :cleo)
  (brief, far) = (cloud_at(day, km(39.5, 32.5)), cloud_at(day, km(39.6, 22.4)))
  expect serves(day.pilots[cleo], brief, day.tick) and (brief.ends - day.tick) / minutes(1) == 11
  expect far.is_rising(day.tick + minutes(12)) and not serves(day.pilots[cleo], far, day.tick)
}

test "when no cloud serves, Ada says so and is towed toward the Abbey, unless she was aimed" {
  (start, ada) = day_at("First Saturday", 14, 39, :ada)
  var towed = copy start, aimed = copy start
  cloud = cloud_at(start, km(24.5, 43.5))
  towed.order(ada, :fly_task)
  aimed.order(ada, :climb(cloud))
  for _ in 0..30 {
    towed.advance()
    aimed.advance()
  }

  // The Abbey is to the north-northeast, and that cloud to the southwest.
  expect towed.radio == [Call { tick: start.tick, pilot: ada, news: :no_cloud }]
  expect towed.pilots[ada].target(towed.tick) == vale.abbey.at
  expect towed.pilots[ada].flight.fix.at.y < 30_000
  expect aimed.radio.is_empty() and aimed.pilots[ada].stops == [:cloud(cloud)]
  expect aimed.pilots[ada].flight.fix.at.x < 36_000
}

test "the towplane comes home slowly into the wind, quickly with it, and never in under 2 minutes" {
  // That's 6,468 m at 23 m/s, 5,428 m at 37 m/s, and 1,000 m, which would only take 11 ticks.
  (mark, release, ticks) = each((58.0, 44.468, 71), (18.0, 32.572, 37), (39.0, 39.0, 30))
  (start, elsa) = day_at("Stiff Westerly", 12, 0, :elsa)
  var day = start
  day.order(elsa, :go_via(km(mark, 32.0)))
  while day.tug is not :returning(_, _, _) { day.advance() }
  expect day.pilots[elsa].flight.fix.at == km(release, 32.0)
  expect day.tug == :returning(km(release, 32.0), day.tick, day.tick + ticks)
  for _ in 1..ticks { day.advance() }
  expect day.tug != :ready
  day.advance()
  expect day.tug == :ready
}
