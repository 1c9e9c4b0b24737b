// What a tick of flight has to do, said apart from the code in tick.stet, and two rules that follow
// from it. Only claims use what's here.
part of pilot

// Stops are flown in the order given, so the one that's due is the first that isn't done.
spec fn Pilot.stop_due(self, tick: Int) -> Stop? {
  if @flight.is_soaring() or @flight.phase is :towed {
    @route.stops().get(stops_ended(self, tick))
  } else {
    none
  }
}

// A tow keeps to its first stop until the release.
spec fn stops_ended(pilot: Pilot, tick: Int) -> Int {
  if pilot.flight.phase is :towed { return 0 }
  pilot.route.stops()
      .find_where(stop => not is_done(stop, pilot.flight.fix, pilot.task.next(), tick))
    else pilot.route.stops().size
}

// The turning point that's `next` goes as it's rounded, and not here.
spec fn is_done(stop: Stop, fix: Fix, next: TurningPoint?, tick: Int) -> Bool {
  match stop {
    :cloud(thermal) => {
      seconds = 4 * (tick - thermal.born)
      (x, y) = (
        thermal.source.x + thermal.wind.east * seconds,
        thermal.source.y + thermal.wind.south * seconds,
      )
      not (thermal.born <= tick < thermal.ends)
        or (fix.height >= thermal.top and is_near(fix, x, y, 300))
    }
    :place(place) => fix.at == place
    :turn(point) => next != point and is_near(fix, point.at.x, point.at.y, 1500)
  }
}

spec fn is_near(fix: Fix, x: Int, y: Int, meters: Int) -> Bool {
  (x - fix.at.x) * (x - fix.at.x) + (y - fix.at.y) * (y - fix.at.y) <= meters * meters
}

// A tick toward a stop, which knows nothing of the rest of the route.
fn making_for(take flight: Flight, stop: Stop, tick: Int) -> Flight {
  if flight.phase is :towed {
    flight.follow_tug(stop.at(tick))
  } else if stop is :cloud(thermal) and flight.fix.at.is_within(300, thermal.place(tick)) {
    flight.circle(min(thermal.lift(), thermal.top - flight.fix.height + flight.wing.sink()))
  } else {
    flight.glide_toward(stop.at(tick))
  }

  flight
}

// A pilot's next move is to circle in their thermal, or else to glide toward their stop or their
// goal, and they divert exactly when it would leave no margin. The only other landing is the one
// that they meant, once no stop is due.
spec fn has_soared(pilot: Pilot, due: Stop?, now: Flight, tick: Int) -> Bool {
  if due is some(:cloud(thermal)) and pilot.is_in(thermal, tick) {
    has_circled(pilot.flight, now, pilot.lift_in(thermal))
  } else if due is none
      and pilot.destination() is some(field)
      and can_begin_final_glide(pilot.flight, field) {
    is_on_final_glide(now, field) and has_set_off(pilot.flight, now, field)
  } else {
    has_glided(pilot.flight, now, due?.at(tick) else pilot.goal())
  }
}

// A pilot who isn't diverting only lands where they were told to, or at home after the last turn.
spec fn lands_with_reason(pilot: Pilot, now: Flight) -> Bool {
  if now.phase is :landing(landing) and not landing.is_diversion {
    field = landing.approach.field
    pilot.route.field() == field
      or (field == now.world.home() and pilot.task.rounded.size == pilot.task.points.size)
  }
}

// Off the tow, a glider only gains height in a thermal that's still rising, and never above its
// top.
spec fn climbs_only_in_lift(pilot: Pilot, now: Flight, tick: Int) -> Bool {
  if now.fix.height > pilot.flight.fix.height {
    pilot.stop_due(tick) is some(:cloud(thermal))
      and thermal.born <= tick < thermal.ends
      and pilot.is_in(thermal, tick)
      and now.fix.height <= thermal.top
  }
}

// Wherever a tick takes the glider counts toward the task, whether it's on tow, gliding, circling
// or landing.
spec fn has_counted_turn(before: Pilot, now: Pilot, tick: Int) -> Bool {
  has_passed_over(before.task, now.task, Rounding { at: now.flight.fix.at, tick })
}

// A tick never adds or reorders stops. It takes off those at the front that are done, unless the
// pilot is on tow, and then any later cloud that has died and any turning point that it rounds. A
// landing has none.
spec fn still_to_do(before: Pilot, now: Pilot, tick: Int) -> [Stop] {
  if now.flight.phase is :landing(_) | :parked(_) { return [] }
  unrounded(
    survivors(before.route.stops()[stops_ended(before, tick)..], tick),
    before.task,
    now.task,
  )
}

spec fn unrounded(stops: [Stop], before: Task, now: Task) -> [Stop] {
  if now.rounded.size == before.rounded.size { return stops }
  stops.filter(stop => stop != :turn(before.points[before.rounded.size]))
}

// This lets a claim use `Pilot.advance`.
pub fn advanced(take pilot: Pilot, tick: Int) -> Pilot {
  _ = pilot.advance(tick)
  pilot
}

// Short of a diversion, the player never loses a stop that the pilot hasn't been to and still
// could.
pub proof fn skips_no_stop(pilot: Pilot, index: Int, tick: Int) {
  require pilot.flight.is_soaring() or pilot.flight.phase is :towed
  require 0 <= index < pilot.route.stops().size

  spec stop = pilot.route.stops()[index]
  claim if advanced(pilot, tick) returns now
      and not now.is_diverting()
      and not now.route.stops().has(stop) {
    is_done(stop, pilot.flight.fix, none, tick) or is_done(stop, now.flight.fix, none, tick)
  }

  ended = stops_ended(pilot, tick)
  if index >= ended and not stop.has_died(tick) {
    prove pilot.route.stops()[ended..][index - ended] == stop
    prove survivors(pilot.route.stops()[ended..], tick).has(stop)
    prove pilot.stop_due(tick) is not none
  }
}

// Adding stops or a field changes nothing until the stops before them are done. The pilot with the
// longer route flies the same tick, and still has the other's stops first, so it holds at the next.
pub proof fn adding_changes_nothing(pilot: Pilot, longer: Pilot, added: [Stop], tick: Int) {
  require identical(longer.flight, pilot.flight) and identical(longer.task, pilot.task)
  require longer.route.stops() == pilot.route.stops() + added and pilot.stop_due(tick) is not none
  claim if advanced(pilot, tick) returns now and advanced(longer, tick) returns also {
    identical(also.flight, now.flight)
      and identical(also.task, now.task)
      and also.route.stops().starts_with(now.route.stops())
  }

  ended = stops_ended(pilot, tick)
  prove every i in 0..=ended { longer.route.stops()[i] == pilot.route.stops()[i] }
  prove stops_ended(longer, tick) == ended

  // The same stop is due for both, and a tick toward it depends on nothing else.
  prove longer.stop_due(tick) == pilot.stop_due(tick)
  prove longer.route.stops()[ended..][1..] == pilot.route.stops()[ended..][1..] + added
  prove survivors(longer.route.stops()[ended..], tick)
    == survivors(pilot.route.stops()[ended..], tick) + added.filter(stop => not stop.has_died(tick))
}
