// Diversions over the real map, each on a fresh day with no order but Tow.
import ../rules/clock { time_text }
import ../rules/day { Day }
import ../rules/forecast { next_leg, try_out }
import ../rules/landing { approach_to }
import ../rules/report { to_fetch }
import ../rules/space { Fix, km, meter }
import ../words { radio_call, label }
import ./flying { day_at }
import ./vale

// Presses Tow, and returns the day as it stands just before the pilot diverts.
fn until_margin_runs_out(take day: Day, pilot: Int) -> Day {
  day.order(pilot, :fly_task)
  loop {
    var next = copy day
    next.advance()
    if next.pilots[pilot].is_diverting() { return day }
    day = next
  }
}

// In centimeters, or none if the field is out of reach.
fn left_over(day: Day, pilot: Int, name: Str) -> Int? {
  flight = day.pilots[pilot].flight
  field = try vale.fields.first_where(found => found.name == name)
  approach_to(day.world.value, flight.wing, flight.fix, field)?.spare
}

// Flies the diversion, and gives the field that it ends in.
fn diverts_to(edit day: Day, pilot: Int) -> Text? {
  while day.pilots[pilot].is_flying() {
    day.advance()
    fix = day.pilots[pilot].flight.fix
    expect day.world.clearance(fix) >= 30 * meter or vale.fields.any(field => field.at == fix.at)
  }

  day.pilots[pilot].parked_at()?.name
}

test "Dev passes over an airstrip that leaves 21 cm, and has to be fetched from a farm" {
  (start, dev) = day_at("Over the Edge", 15, 20, :dev)
  var day = until_margin_runs_out(start, dev)
  fix = day.pilots[dev].flight.fix
  expect time_text(day.tick) == "15:43" and fix.at == km(58.519, 25.059)
  expect fix.height / meter == 696
  expect left_over(day, dev, "Eastfold Strip") == 21
  expect left_over(day, dev, "Long Acre").map(spare => spare / meter) == 156
  expect diverts_to(edit day, dev) == "Long Acre"
  expect to_fetch(day).map(found => (found.pilot, found.field.name)) == [(dev, "Long Acre")]
}

test "Ada passes over home when it leaves 20 m, and takes an airstrip before a farm" {
  (start, ada) = day_at("Stiff Westerly", 12, 15, :ada)
  var day = until_margin_runs_out(start, ada)
  expect time_text(day.tick) == "12:42"
  expect day.pilots[ada].flight.fix == Fix { at: km(28.054, 19.315), height: 72_560 }
  for (name, meters) in [("Lark Down", 20), ("Norbury Strip", 154), ("Miller's Meadow", 139)] {
    expect left_over(day, ada, name).map(spare => spare / meter) == meters
  }

  expect diverts_to(edit day, ada) == "Norbury Strip"
}

test "home is green when Ada passes it over, but her warning and her label say where she'll go" {
  (start, ada) = day_at("Stiff Westerly", 12, 15, :ada)
  day = until_margin_runs_out(start, ada)
  pilot = day.pilots[ada]
  expect pilot.flight.can_reach(vale.home)
  expect next_leg(pilot, day.tick).outcome.map(radio_call)
    == "No margin! Diverting to Norbury Strip."
  expect label(pilot, :land_at(vale.home), try_out(day, ada, :land_at(vale.home))).text
    == "Too low: would divert to Norbury Strip"
}

test "Ada goes home when it leaves 38 m, though an airstrip would leave more" {
  (start, ada) = day_at("Over the Edge", 13, 40, :ada)
  var day = until_margin_runs_out(start, ada)
  expect time_text(day.tick) == "14:06"
  expect day.pilots[ada].flight.fix == Fix { at: km(44.0, 20.872), height: 61_720 }
  for (name, meters) in [("Lark Down", 38), ("Norbury Strip", 151)] {
    expect left_over(day, ada, name).map(spare => spare / meter) == meters
  }

  expect diverts_to(edit day, ada) == "Lark Down"
}
