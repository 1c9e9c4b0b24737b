// What will happen to a pilot who's left alone. It's found by flying a copy of them ahead, so it's
// never an estimate.
import ./clock { minutes }
import ./day { Day }
import ./order { Order }
import ./pilot { News, Pilot }
import ./space { Fix }
import ./task { Task }

const warning_time = minutes(6)

pub data Forecast {
  start: Int,
  // The glider's fix at the start, and after each tick from then on.
  track: List<Fix>,
  // The height that it gains at the last stop.
  climbed: Int = 0,
  // It's none if the pilot diverts with any of their stops still to do.
  finish: Finish? = none,
  // How it ends, which is none if the pilot just gets to where they were sent.
  outcome: News? = none,
}

// The pilot's height and task, as they press on from their last stop.
pub data Finish { height: Int, task: Task }

// Flies to the end of the pilot's stops, and on to any field that they're to land at. For a pilot
// who's flying the task, it flies to the next turning point.
pub fn whole_route(take pilot: Pilot, now: Int) -> Forecast {
  var forecast = Forecast { start: now, track: [pilot.flight.fix] }
  var height = pilot.flight.fix.height
  last_stop = pilot.route.stops().last()
  while pilot.is_flying() and pilot.route.has_stops() {
    height = pilot.flight.fix.height
    was_soaring = pilot.flight.is_soaring()
    forecast.fly_a_tick(edit pilot)
    if was_soaring and pilot.route.stop_count() == 1 and pilot.route.first_stop() == last_stop {
      forecast.climbed += max(0, pilot.flight.fix.height - height)
    }
  }

  if forecast.is_diversion() { return forecast }
  forecast.finish = Finish { height, task: pilot.task }
  if last_stop is none or pilot.route.field() is not none { forecast.fly_a_leg(edit pilot) }
  forecast
}

// Flies only the next leg, which is cheap enough to do for everyone at every tick. It goes on past
// turning points and stops to a diversion that's near, which would otherwise come with no warning.
pub fn next_leg(pilot: Pilot, now: Int) -> Forecast {
  var forecast = Forecast { start: now, track: [pilot.flight.fix] }, later = copy pilot
  for _ in 0..warning_time {
    forecast.fly_a_tick(edit later)
    if forecast.is_diversion() { return forecast }
  }

  forecast = Forecast { start: now, track: [pilot.flight.fix] }
  later = pilot
  forecast.fly_a_leg(edit later)
  forecast
}

// The whole route of a pilot who has one, after any wait for a tow. It holds good until the next
// order.
pub fn whole_route_after_wait(take day: Day, pilot: Int) -> Forecast? {
  if day.pilots[pilot].route.is_empty() { return none }
  wait_for_tow(edit day, pilot)
  if day.pilots[pilot].is_flying() { whole_route(day.pilots[pilot], day.tick) } else { none }
}

// The pilot is then in the air, unless tows ended first.
fn wait_for_tow(edit day: Day, pilot: Int) {
  while day.queue.has(pilot) { day.advance() }
}

// What's left of a route that was forecast earlier, as the pilot's next leg begins. It's just that
// leg if it ends in a diversion, or if the route is over.
pub fn rest_of_route(route: Forecast?, leg: Forecast) -> Forecast {
  whole = route else return leg
  flown = max(0, leg.start - whole.start)
  if leg.is_diversion() or flown >= whole.ticks() { return leg }
  Forecast { ..whole, start: whole.start + flown, track: whole.track[flown..] }
}

// Flies until the first stop is done, or else to a turning point or a landing.
fn Forecast.fly_a_leg(edit self, edit pilot: Pilot) {
  first_stop = copy pilot.route.first_stop()
  while pilot.is_flying() {
    @fly_a_tick(edit pilot)
    if pilot.route.first_stop() != first_stop or (first_stop is none and @outcome is not none) {
      break
    }
  }
}

fn Forecast.fly_a_tick(edit self, edit pilot: Pilot) {
  news = pilot.advance(@start + @track.size)
  @track.push(pilot.flight.fix)
  @outcome = news.last_where(item => match item {
    :final_glide(_) => false
    :rounded(_) => pilot.route.field() is none
    else => true
  })
}

pub fn Forecast.ticks(self) -> Int { @track.size - 1 }
pub fn Forecast.end(self) -> Fix { @track[@ticks()] }
pub fn Forecast.is_diversion(self) -> Bool { @outcome is some(:diverting(_)) }

// The ticks until the pilot's margin runs out, if that's soon enough for a warning.
pub fn Forecast.time_to_diversion(self) -> Int? {
  if @is_diversion() and @ticks() <= warning_time { @ticks() } else { none }
}

// A copy of the day to try out the pilot's orders on, as it will be when it's their turn for a tow,
// or when tows have ended. That doesn't depend on where they're sent, so an order comes out the
// same on it as on the day itself.
pub fn after_queueing(take day: Day, pilot: Int) -> Day {
  if day.can_tow(pilot) and not day.queue.has(pilot) { day.order(pilot, :fly_task) }
  while day.queue.find(pilot) is some(place) and (place > 0 or day.tug != :ready) { day.advance() }

  // Tow would replace a dead first cloud again for every addition that's tried.
  needs_choice =
    day.queue.has(pilot) and day.pilots[pilot].route.first_stop()?.has_died(day.tick) == true
  if needs_choice { day.with_only_choice(pilot) } else { day }
}

// What would come of an order, after any wait for a tow. It's none if the pilot wouldn't take it,
// or if the tow would come too late.
pub fn try_out(take day: Day, pilot: Int, order: Order) -> Forecast? {
  if not day.can_order(pilot) or day.pilots[pilot].route.is_too_full_for(order) { return none }
  is_first_stop = day.pilots[pilot].route.stops_kept_by(order) == 0

  // A cloud that has died already isn't ordered. A later one would just be struck off, and Tow
  // would replace a first one, for a flight that won't be shown.
  is_dead_already = is_for_dead_cloud(order, day.tick)
  if is_dead_already and is_first_stop { return none }
  if not is_dead_already { day.order(pilot, order) }

  wait_for_tow(edit day, pilot)
  if not day.pilots[pilot].is_flying() { return none }

  // If it's dead by the launch, any climb on the route is in some other cloud.
  is_dead_by_launch = is_for_dead_cloud(order, day.tick)
  if is_dead_by_launch and is_first_stop { return none }
  forecast = whole_route(day.pilots[pilot], day.tick)
  if is_dead_by_launch { Forecast { ..forecast, climbed: 0 } } else { forecast }
}

fn is_for_dead_cloud(order: Order, tick: Int) -> Bool {
  order.stop() is some(stop) and stop.has_died(tick)
}
