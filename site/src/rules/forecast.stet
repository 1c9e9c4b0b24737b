// What will happen to a pilot who's left alone. It's found by flying a copy of them ahead, so it's
// never an estimate.
import ./clock { minutes }
import ./day { Day }
import ./pilot { News, Order, Pilot }
import ./space { Fix }

pub data Forecast {
  // The glider's fix now, and after each tick from now on.
  track: List<Fix>,
  // The height that it gains in a thermal.
  climbed: Int,
  // How it ends, which is none if the pilot just gets to where they were sent.
  outcome: News?,
}

// Looks as far as the end of the pilot's detour, or else to a landing. For a pilot who's flying the
// task, it stops at the next turning point.
pub fn look_ahead(take pilot: Pilot, now: Int) -> Forecast {
  var forecast = Forecast { track: [pilot.flight.fix], climbed: 0, outcome: none }
  is_detour = pilot.detour is not none
  while pilot.is_flying() {
    height = pilot.flight.fix.height
    was_soaring = pilot.flight.is_soaring()
    news = pilot.advance(now + forecast.track.size)
    forecast.track.push(pilot.flight.fix)
    if was_soaring { forecast.climbed += max(0, pilot.flight.fix.height - height) }
    forecast.outcome = news.last_where(item => match item {
      :final_glide(_) => false
      :rounded(_) => pilot.bound_for is none
      else => true
    })

    if pilot.detour is none and (is_detour or forecast.outcome is not none) { break }
  }

  forecast
}

// The way that the page draws for a pilot.
pub fn way_ahead(pilot: Pilot, now: Int) -> Forecast { look_ahead(pilot, now) }

pub fn Forecast.ticks(self) -> Int { @track.size - 1 }
pub fn Forecast.end(self) -> Fix { @track[@ticks()] }
pub fn Forecast.is_diversion(self) -> Bool { @outcome is some(:diverting(_)) }

// The ticks until a pilot's margin runs out, if that's within six minutes. This looks past turning
// points and detours, or a diversion just beyond one would come with no warning.
pub fn time_to_diversion(take pilot: Pilot, now: Int) -> Int? {
  if pilot.is_diverting() { return none }
  for ticks in 1..=minutes(6) {
    _ = pilot.advance(now + ticks)
    if pilot.is_diverting() { return ticks }
  }

  none
}

// What would come of an order, after any wait for a tow. It's none if the pilot wouldn't listen, or
// if the tow would come too late.
pub fn try_out(take day: Day, pilot: Int, order: Order) -> Forecast? {
  if not day.can_order(pilot) { return none }
  day.order(pilot, order)
  while day.queue.has(pilot) { day.advance() }
  if not day.pilots[pilot].is_flying() { return none }
  if order is :climb(thermal) and not thermal.is_rising(day.tick) { return none }
  look_ahead(day.pilots[pilot], day.tick)
}
