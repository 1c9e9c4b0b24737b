// The cloud that a tow makes for, when the player hasn't aimed it.
import ./clock { minutes }
import ./pilot { Pilot }
import ./space { meter }
import ./weather { Thermal }

// The nearest to home of the clouds that serve and will last, or else of those that just serve.
pub fn choose(pilot: Pilot, take clouds: List<Thermal>, now: Int) -> Thermal? {
  require pilot.can_launch()

  // Each trial is a whole flight, so they're made in order of preference until one works.
  home = pilot.flight.world.home().at
  clouds.sort_by(cloud => {
    (not cloud.is_rising(now + minutes(12)), cloud.place(now).distance_to(home))
  })

  clouds.first_where(cloud => serves(copy pilot, cloud, now))
}

// Whether the pilot, towed toward the cloud now and left alone, would gain 100 m in it and wouldn't
// divert before leaving it. It's found by flying a copy of them.
pub fn serves(take pilot: Pilot, cloud: Thermal, now: Int) -> Bool {
  require pilot.can_launch()

  pilot.obey(:climb(cloud))
  pilot.launch()
  var climbed = 0
  for tick in now + 1..cloud.ends {
    (height, was_soaring) = (pilot.flight.fix.height, pilot.flight.is_soaring())
    if pilot.advance(tick).has(:topped_out) { break }
    if pilot.is_diverting() { return false }
    if was_soaring { climbed += max(0, pilot.flight.fix.height - height) }
  }

  climbed >= 100 * meter
}
