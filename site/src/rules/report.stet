// The evening's reckoning: who scored what, and who has to be fetched.
import ./day { Day }
import ./task { Task }
import ./world { Field, FieldKind }

pub const points_a_turn = 25
pub const points_a_kilometer = 2

pub table landing_points(kind: FieldKind) -> Int {
  :home     => 50
  :airstrip => 20
  :farm     => 0
}

// A pilot is scored on their last flight.
pub fn points(day: Day, index: Int) -> Int {
  pilot = day.pilots[index]
  field = pilot.parked_at() else return 0
  if day.traces[index].is_empty() { return 0 }
  if pilot.has_completed() { return full_points(day, pilot.task) }
  landing_points(field.kind) + points_a_turn * pilot.task.rounded.size
}

fn full_points(day: Day, task: Task) -> Int {
  distance = task.kilometers(day.world.home().at)
  landing_points(:home) + points_a_turn * task.points.size + points_a_kilometer * distance
}

pub fn score(day: Day) -> Int {
  List.filled_by(day.pilots.size, index => points(day, index)).sum()
}

pub fn perfect_score(day: Day) -> Int { day.pilots.sum(pilot => full_points(day, pilot.task)) }

pub data Retrieve { pilot: Int, field: Field }

// The pilots who have landed anywhere but at home.
pub fn to_fetch(day: Day) -> List<Retrieve> {
  claim every found in result {
    0 <= found.pilot < day.pilots.size
      and day.pilots[found.pilot].parked_at() == found.field
      and found.field.kind != :home
  }

  // Nobody is left in a field overnight.
  claim every i in 0..day.pilots.size {
    if day.pilots[i].flight.phase is :parked(field) and field.kind != :home {
      any found in result { found.pilot == i }
    }
  }

  // Nobody is sent two trailers.
  claim every i in 1..result.size { result[i - 1].pilot < result[i].pilot }

  var retrieves = List<Retrieve>()
  for index, pilot in day.pilots {
    if pilot.flight.phase is :parked(field) and field.kind != :home {
      retrieves.push(Retrieve { pilot: index, field })
    }
  }

  retrieves
}
