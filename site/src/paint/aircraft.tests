import ../club/season { briefings }
import ../rules/fixtures { thermal_at }
import ../rules/weather { Thermal }
import ../rules/forecast { try_out }
import ../rules/space { meter }

test "tags never cover each other, even with six gliders round one airfield" {
  var day = briefings[4].begin(vale.survey())
  for pilot in 0..6 { day.order(pilot, :fly_task) }
  size = each(1.0, 2.4)
  for _ in 0..900 {
    day.advance()
    tags = markers(day, 0.0, size).map(marker => marker.tag)
    expect tags.all(tag => tags.count(other => other.overlaps(tag)) == 1)
  }
}

fn is_wholly_on_sheet(tag: Patch) -> Bool {
  tag.half.x <= tag.middle.x <= 1200.0 - tag.half.x
    and tag.half.y <= tag.middle.y <= 800.0 - tag.half.y
}

test "a pilot who drifts off the map in a thermal still has a tag on it" {
  set_time_limit(120s)
  var day = briefings[2].begin(vale.survey())
  day.order(0, :fly_task)
  day.advance()

  // Elsa keeps taking the cloud that's furthest downwind, of those that can be seen.
  while day.pilots[0].flight.fix.at.x < 92_000 {
    expect day.pilots[0].is_flying()
    if day.pilots[0].route.stops().is_empty() {
      cloud = day.clouds()
        .filter(thermal => thermal.place(day.tick).x <= vale.corner.x)
        .sorted_by(thermal => -thermal.place(day.tick).x)
        .first_where(
          thermal => (try_out(day, 0, :go_to(:cloud(thermal)))?.climbed else 0) > 200 * meter
        )
      if cloud is some(thermal) { day.order(0, :go_to(:cloud(thermal))) }
    }

    day.advance()
  }

  expect is_wholly_on_sheet(markers(day, 0.0, 1.0)[0].tag)
}

test "every pilot has a tag of their own on the map, whichever way they all leave it" {
  set_time_limit(120s)
  var day = briefings[4].begin(vale.survey())
  elevator = Thermal { ..thermal_at(vale.home.at), strength: 3000, top: 9000 * meter }
  for pilot in 0..6 { day.order(pilot, :go_to(:cloud(elevator))) }
  beyond = vale.home.at.moved(F64(45 * each(0..8)).to_radians(), 70_000.0)
  for tick in 0..1700 {
    day.advance()
    for pilot in 0..6 {
      if day.pilots[pilot].route.stops().is_empty() { day.order(pilot, :go_to(:place(beyond))) }
    }

    if tick % 20 != 0 { continue }
    for size in [1.0, 2.4] {
      tags = markers(day, 0.0, size).map(marker => marker.tag)
      expect tags.all(is_wholly_on_sheet)
      expect tags.all(tag => tags.count(other => other.overlaps(tag)) == 1)
    }
  }

  expect not day.pilots.any(pilot => spot_of(pilot.flight.fix.at).is_on_sheet())
}

test "gliders that are parked at home are drawn within a kilometer of it, on any screen" {
  day = briefings[each(0..briefings.size)].begin(vale.survey())
  for marker in markers(day, 0.0, each(0.8, 1.0, 2.7)) {
    expect marker.pose.spot.point().is_within(1000, vale.home.at)
  }
}
