// The cloud that a tow makes for, when the player hasn't aimed it.
import ./clock { minutes }
import ./pilot { Pilot, advanced }
import ./space { Point, meter }
import ./weather { Thermal }

// The nearest to home of the clouds that serve and will last, or else of those that just serve.
pub fn choose(pilot: Pilot, take clouds: List<Thermal>, now: Int) -> Thermal? {
  proved require pilot.can_launch()
  claim is_choice(pilot, clouds, now, result)

  // Each trial is a whole flight, so they're made in order of preference until one works.
  home = pilot.flight.world.home().at
  clouds.sort_by(cloud => {
    (not cloud.is_rising(now + minutes(12)), cloud.place(now).squared_distance_to(home))
  })

  clouds.first_where(cloud => serves(copy pilot, cloud, now))
}

// It's none just when no cloud serves.
pub spec fn is_choice(pilot: Pilot, clouds: [Thermal], now: Int, choice: Thermal?) -> Bool {
  some(chosen) = choice else return not (any cloud in clouds { serves(pilot, cloud, now) })
  home = pilot.flight.world.home().at
  clouds.has(chosen) and serves(pilot, chosen, now) and every other in clouds {
    if comes_before(other, chosen, home, now) { not serves(pilot, other, now) }
  }
}

spec fn comes_before(cloud: Thermal, other: Thermal, home: Point, now: Int) -> Bool {
  if will_last(cloud, now) != will_last(other, now) { return will_last(cloud, now) }
  cloud.place(now).squared_distance_to(home) < other.place(now).squared_distance_to(home)
}

spec fn will_last(cloud: Thermal, now: Int) -> Bool { cloud.born <= now + minutes(12) < cloud.ends }

// Whether the pilot, towed toward the cloud now and left alone, would gain 100 m in it and wouldn't
// divert before leaving it. It's found by flying a copy of them.
pub fn serves(take pilot: Pilot, cloud: Thermal, now: Int) -> Bool {
  require pilot.can_launch()
  claim every flown: List<Pilot> {
    if is_left_alone(flown, towed_toward(pilot, cloud), now, cloud.ends) {
      result == any ticks in 0..flown.size {
        leaves_after(flown, now, ticks) and has_climbed(flown, ticks)
      }
    }
  }

  pilot.obey(:go_to(:cloud(cloud)))
  pilot.launch()
  spec start = pilot
  var climbed = 0
  for tick in now + 1..cloud.ends {
    invariant every flown: List<Pilot> {
      if is_left_alone(flown, start, now, cloud.ends) {
        identical(pilot, flown[tick - now - 1])
          and climbed == gained(flown, tick - now - 1)
          and (every i in 0..tick - now { not flown[i].is_diverting() })
          and every earlier in now + 1..tick { not tops_out(flown[earlier - now - 1], earlier) }
      }
    }

    (height, was_soaring) = (pilot.flight.fix.height, pilot.flight.is_soaring())
    if pilot.advance(tick).has(:topped_out) { break }
    if pilot.is_diverting() { return false }
    if was_soaring { climbed += max(0, pilot.flight.fix.height - height) }
  }

  climbed >= 100 * meter
}

// The list has the pilot as they are now, and then after each tick before `end`, with no orders.
spec fn is_left_alone(flown: [Pilot], pilot: Pilot, now: Int, end: Int) -> Bool {
  flown.size == max(1, end - now) and identical(flown[0], pilot) and every tick in now + 1..end {
    identical(flown[tick - now], advanced(flown[tick - now - 1], tick))
  }
}

// The pilot leaves the cloud when they first get to its top, or else when it dies.
spec fn leaves_after(flown: [Pilot], now: Int, ticks: Int) -> Bool {
  (every tick in now + 1..=now + ticks { not tops_out(flown[tick - now - 1], tick) })
    and (ticks == flown.size - 1 or tops_out(flown[ticks], now + ticks + 1))
}

// This lets a claim use what `Pilot.advance` reports.
fn tops_out(take pilot: Pilot, tick: Int) -> Bool { pilot.advance(tick).has(:topped_out) }

// In that many ticks, the pilot has gained 100 m and hasn't diverted.
spec fn has_climbed(flown: [Pilot], ticks: Int) -> Bool {
  gained(flown, ticks) >= 100 * meter and every i in 0..=ticks { not flown[i].is_diverting() }
}

// The height that's gained on tow doesn't count.
spec fn gained(flown: [Pilot], ticks: Int) -> Int {
  if not (0 < ticks < flown.size) { return 0 }
  (before, after) = (flown[ticks - 1].flight, flown[ticks].flight)
  rise = if before.is_soaring() { max(0, after.fix.height - before.fix.height) } else { 0 }
  gained(flown, ticks - 1) + rise
}

// This lets a claim use `Pilot.obey` and `Pilot.launch`.
pub fn towed_toward(take pilot: Pilot, cloud: Thermal) -> Pilot {
  require pilot.can_launch()

  pilot.obey(:go_to(:cloud(cloud)))
  pilot.launch()
  pilot
}
