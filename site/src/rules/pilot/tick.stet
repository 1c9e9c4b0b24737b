// What a pilot does from one tick to the next. Left alone, they fly straight round their task and
// never stop to climb, so it's up to the player to send them to thermals. The words that the claims
// use are defined in tick_specs.stet.
part of pilot

// A glider is in a thermal if it's within this many meters of the middle.
const core_radius = 300

// What a pilot has to say on the radio.
pub type News =
  | no_cloud
  | topped_out
  | lift_died
  | rounded(name: Text)
  | final_glide(Field)
  | diverting(Field)
  | landed(Field)

pub fn Pilot.advance(edit self, tick: Int) -> List<News> {
  claim if @flight.phase is :towed { old @flight.phase is :towed }
  claim if old @flight.is_soaring() { has_soared(old self, old @stop_due(tick), @flight, tick) }
  claim keeps_landing(old @flight, @flight)
  claim keeps_hurry(old @flight, @flight)
  claim if old @flight.is_soaring() { lands_with_reason(old self, @flight) }
  claim if old @flight.is_soaring() { climbs_only_in_lift(old self, @flight, tick) }
  claim if old @stop_due(tick) is some(stop) {
    identical(@flight, making_for(old @flight, stop, tick))
  }

  claim if old @stop_due(tick) is not none and @flight.phase is :landing(_) | :parked(_) {
    @is_diverting()
  }

  claim if old @is_flying() { @route.stops() == still_to_do(old self, self, tick) }

  // A field that they were sent to holds for the whole flight, and not for the next.
  claim if old @is_flying() {
    @route.field() == if @is_flying() { old @route.field() } else { none }
  }

  claim if old @is_flying() {
    has_counted_turn(old self, self, tick)
  } else {
    identical(self, old self)
  }

  var news = List<News>()
  was_soaring = @flight.is_soaring()
  match @flight.phase {
    :parked(_) => return news
    :towed => {
      @route.strike_off_dead_clouds(tick)
      @flight.follow_tug(@target(tick))
    }
    :landing(_) => @flight.continue_landing()
    :gliding(_, _) | :circling => news = @fly_route(tick)
  }

  if @round_turning_point(tick) is some(call) { news.push(call) }
  @clear_route_for_landing()
  if @landing_call(was_soaring) is some(call) { news.push(call) }
  news
}

fn Pilot.fly_route(edit self, tick: Int) -> List<News> {
  proved require @flight.is_soaring()
  claim @flight.phase is not :towed and @route.field() == old @route.field()
  claim keeps_hurry(old @flight, @flight)
  claim has_soared(old self, old @stop_due(tick), @flight, tick)
  claim lands_with_reason(old self, @flight)
  claim climbs_only_in_lift(old self, @flight, tick)
  claim if old @stop_due(tick) is some(stop) {
    identical(@flight, making_for(old @flight, stop, tick))
  }

  claim if old @stop_due(tick) is not none and @flight.phase is :landing(_) | :parked(_) {
    @is_diverting()
  }

  claim @route.stops() == survivors((old @route.stops())[stops_ended(old self, tick)..], tick)

  var news = List<News>()
  if @route.first_stop() is some(first) and @is_done_with(first, tick) {
    done = @stops_done(tick)
    news = calls_on_leaving(done, tick)
    @route.drop_first_stops(done.size)
  }

  @route.strike_off_dead_clouds(tick)

  // The stop that was due is now the first, which is the only one that `soar` looks at.
  prove @route.first_stop() == old @stop_due(tick)

  // It isn't done, so if it's a cloud, it's still rising.
  prove if @route.first_stop() is some(stop) { not is_done(stop, @flight.fix, @task.next(), tick) }
  @soar(tick)
  news
}

fn Pilot.soar(edit self, tick: Int) {
  proved require @flight.is_soaring()
  claim @flight.phase is not :towed and identical(@route, old @route)
  claim lands_with_reason(old self, @flight)
  claim if @flight.fix.height > old @flight.fix.height {
    @route.first_stop() is some(:cloud(thermal))
      and (old self).is_in(thermal, tick)
      and @flight.fix.height <= thermal.top
  }

  claim keeps_hurry(old @flight, @flight)
  claim has_soared(old self, @route.first_stop(), @flight, tick)
  claim if @route.first_stop() is some(stop) {
    identical(@flight, making_for(old @flight, stop, tick))
  }

  if @route.first_stop() is some(:cloud(thermal)) and @is_in(thermal, tick) {
    @flight.circle(@lift_in(thermal))
  } else if not @route.has_stops()
      and @destination() is some(field)
      and @flight.try_to_land(field) {
    @flight.continue_landing()
  } else {
    @flight.glide_toward(@target(tick))
  }
}

// The place that the pilot is making for.
pub fn Pilot.target(self, tick: Int) -> Point {
  if @flight.phase is :landing(landing) { return landing.approach.field.at }
  @route.first_stop()?.at(tick) else @goal()
}

// Where the pilot presses on to, after their stops.
fn Pilot.goal(self) -> Point {
  @route.field()?.at else @task.next()?.at else @flight.world.home().at
}

// The field to land at, once there's nowhere else to go first.
fn Pilot.destination(self) -> Field? {
  if @route.field() is some(field) { return field }
  if @task.next() is none { @flight.world.home() } else { none }
}

fn Pilot.is_in(self, thermal: Thermal, tick: Int) -> Bool {
  @flight.fix.at.is_within(core_radius, thermal.place(tick))
}

// The lift stops at cloudbase.
fn Pilot.lift_in(self, thermal: Thermal) -> Int {
  min(thermal.lift(), thermal.top - @flight.fix.height + @flight.wing.sink())
}

// The stops at the front of the route that are done.
fn Pilot.stops_done(self, tick: Int) -> List<Stop> {
  claim if @flight.is_soaring() { result == @route.stops()[..stops_ended(self, tick)] }

  var stops = @route.stops()
  stops.truncate(stops.find_where(stop => not @is_done_with(stop, tick)) else stops.size)
  stops
}

fn Pilot.is_done_with(self, stop: Stop, tick: Int) -> Bool {
  claim result == is_done(stop, @flight.fix, @task.next(), tick)

  match stop {
    :cloud(thermal) =>
      not thermal.is_rising(tick) or (@is_in(thermal, tick) and @flight.fix.height >= thermal.top)
    :place(place) => @flight.fix.at == place

    // One that would count goes as it's rounded.
    :turn(point) => @task.next() != point and @flight.fix.at.is_within(zone_radius, point.at)
  }
}

// A later cloud that has died was never set off for, so it has no call.
fn calls_on_leaving(stops: [Stop], tick: Int) -> List<News> {
  var news = List<News>()
  if stops.first()?.has_died(tick) == true { news.push(:lift_died) }
  if stops.any(stop => stop is :cloud(thermal) and thermal.is_rising(tick)) {
    news.push(:topped_out)
  }

  news
}

// Rounds the next turning point if the glider is now in its zone, and strikes it off the route.
fn Pilot.round_turning_point(edit self, tick: Int) -> News? {
  claim identical(@flight, old @flight) and has_counted_turn(old self, self, tick)
  claim @route.stops() == unrounded(old @route.stops(), old @task, @task)
  claim @route.field() == old @route.field()

  done = @task.rounded.size
  @task.pass_over(@flight.fix.at, tick)
  if @task.rounded.size == done { return none }
  @route.strike_off_turn(@task.points[done])
  :rounded(@task.points[done].name)
}

// A landing clears the stops as it begins, and the field once it's over.
fn Pilot.clear_route_for_landing(edit self) {
  claim identical(@flight, old @flight)
  claim @route.stops()
    == if @flight.phase is :landing(_) | :parked(_) { [] } else { old @route.stops() }
  claim @route.field() == if @is_flying() { old @route.field() } else { none }

  if @flight.phase is :landing(_) { @route.clear_stops() }
  if @flight.phase is :parked(_) { @route = Route() }
}

fn Pilot.landing_call(self, was_soaring: Bool) -> News? {
  match @flight.phase {
    :landing(landing) if was_soaring => {
      field = landing.approach.field
      if landing.is_diversion { :diverting(field) } else { :final_glide(field) }
    }
    :parked(field) => :landed(field)
    else => none
  }
}
