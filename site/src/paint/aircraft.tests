import ../club/season { briefings }
import ../rules/forecast { try_out }
import ../rules/space { meter }

test "tags never cover each other, even with six gliders round one airfield" {
  var day = briefings[4].begin(vale.survey())
  for pilot in 0..6 { day.order(pilot, :fly_task) }
  size = each(1.0, 2.4)
  for _ in 0..900 {
    day.advance()
    tags = markers(day, 0.0, size).map(marker => marker.tag)
    expect tags.all(tag => tags.count(other => other.overlaps(tag)) == 1)
  }
}

fn is_wholly_on_sheet(tag: Patch) -> Bool {
  tag.half.x <= tag.middle.x <= 1200.0 - tag.half.x
    and tag.half.y <= tag.middle.y <= 800.0 - tag.half.y
}

test "a pilot who drifts off the map in a thermal still has a tag on it" {
  set_time_limit(120s)
  var day = briefings[2].begin(vale.survey())
  day.order(0, :fly_task)
  day.advance()

  // Elsa keeps taking the cloud that's furthest downwind, of those that can be seen.
  while day.pilots[0].flight.fix.at.x < 92_000 {
    expect day.pilots[0].is_flying()
    if day.pilots[0].detour is none {
      cloud = day.clouds()
        .filter(thermal => thermal.place(day.tick).x <= vale.corner.x)
        .sorted_by(thermal => -thermal.place(day.tick).x)
        .first_where(thermal => (try_out(day, 0, :climb(thermal))?.climbed else 0) > 200 * meter)
      if cloud is some(thermal) { day.order(0, :climb(thermal)) }
    }

    day.advance()
  }

  expect is_wholly_on_sheet(markers(day, 0.0, 1.0)[0].tag)
}
