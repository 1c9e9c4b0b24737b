// What will happen to a pilot who's left alone. It's found by flying a copy of them ahead, so it's
// never an estimate.
import ./clock { minutes }
import ./day { Day }
import ./pilot { News, Order, Pilot }
import ./space { Fix }

const warning_time = minutes(6)

pub data Forecast {
  // The glider's fix now, and after each tick from now on.
  track: List<Fix>,
  // The height that it gains in a thermal.
  climbed: Int = 0,
  // How it ends, which is none if the pilot just gets to where they were sent.
  outcome: News? = none,
}

// Looks as far as the end of the pilot's stops, or else to a landing. For a pilot who's flying the
// task, it stops at the next turning point.
pub fn look_ahead(take pilot: Pilot, now: Int) -> Forecast {
  var forecast = Forecast { track: [pilot.flight.fix] }
  has_stops = not pilot.stops.is_empty()
  while pilot.is_flying() {
    forecast.fly_a_tick(edit pilot, now)
    if pilot.stops.is_empty() and (has_stops or forecast.outcome is not none) { break }
  }

  forecast
}

// The way that the page draws for a pilot. It goes on past turning points and stops to a
// diversion that's near, which would otherwise come with no warning.
pub fn way_ahead(pilot: Pilot, now: Int) -> Forecast {
  var forecast = Forecast { track: [pilot.flight.fix] }, later = copy pilot
  for _ in 0..warning_time {
    forecast.fly_a_tick(edit later, now)
    if forecast.is_diversion() { return forecast }
  }

  look_ahead(pilot, now)
}

fn Forecast.fly_a_tick(edit self, edit pilot: Pilot, now: Int) {
  height = pilot.flight.fix.height
  was_soaring = pilot.flight.is_soaring()
  news = pilot.advance(now + @track.size)
  @track.push(pilot.flight.fix)
  if was_soaring { @climbed += max(0, pilot.flight.fix.height - height) }
  @outcome = news.last_where(item => match item {
    :final_glide(_) => false
    :rounded(_) => pilot.bound_for is none
    else => true
  })
}

pub fn Forecast.ticks(self) -> Int { @track.size - 1 }
pub fn Forecast.end(self) -> Fix { @track[@ticks()] }
pub fn Forecast.is_diversion(self) -> Bool { @outcome is some(:diverting(_)) }

// The ticks until the pilot's margin runs out, if that's soon enough for a warning.
pub fn Forecast.time_to_diversion(self) -> Int? {
  if @is_diversion() and @ticks() <= warning_time { @ticks() } else { none }
}

// The day as it will be when it's the pilot's turn for a tow, or when tows have ended. That doesn't
// depend on where they're sent, so an order that's tried out on it comes out the same.
pub fn after_queueing(take day: Day, pilot: Int) -> Day {
  if day.can_tow(pilot) { day.order(pilot, :fly_task) }
  while day.queue.find(pilot) is some(place) and (place > 0 or day.tug != :ready) { day.advance() }
  day
}

// What would come of an order, after any wait for a tow. It's none if the pilot wouldn't listen, or
// if the tow would come too late.
pub fn try_out(take day: Day, pilot: Int, order: Order) -> Forecast? {
  if not day.can_order(pilot) { return none }

  // This saves Tow from choosing another cloud, for a flight that won't be shown.
  if order is :climb(thermal) and thermal.ends <= day.tick { return none }
  day.order(pilot, order)
  while day.queue.has(pilot) { day.advance() }
  if not day.pilots[pilot].is_flying() { return none }
  if order is :climb(thermal) and not thermal.is_rising(day.tick) { return none }
  look_ahead(day.pilots[pilot], day.tick)
}
