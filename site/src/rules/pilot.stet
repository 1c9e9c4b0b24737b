// What a pilot does from one tick to the next. Left alone, they fly straight round their task and
// never stop to climb, so it's up to the player to send them to thermals.
import ./day { advanced }
import ./flight {
  Flight, can_begin_final_glide, has_circled, has_glided, has_margin_for_orders, has_set_off,
  has_set_hurry, is_on_final_glide, keeps_hurry, keeps_landing,
}
import ./order { Order }
import ./route { Route, Stop, has_taken, has_undone, survivors }
import ./space { Fix, Point }
import ./task { Rounding, Task, TurningPoint, has_passed_over, zone_radius }
import ./weather { Thermal }
import ./world { Field }

// A glider is in a thermal if it's within this many meters of the middle.
const core_radius = 300

// What a pilot has to say on the radio.
pub type News =
  | no_cloud
  | topped_out
  | lift_died
  | rounded(name: Text)
  | final_glide(Field)
  | diverting(Field)
  | landed(Field)

pub type Pilot { pub readonly flight: Flight, pub readonly task: Task, pub readonly route: Route }
  claim every method except [launch, advance, round_turning_point] { identical(@task, old @task) }
  claim every method except [set_hurry] {
    if @flight.is_hurrying { old @flight.is_hurrying }
  }

pub fn Pilot.new(take flight: Flight, take task: Task) -> Pilot {
  Pilot { flight, task, route: Route() }
}

pub fn Pilot.parked_at(self) -> Field? {
  if @flight.phase is :parked(field) { field } else { none }
}

pub fn Pilot.is_flying(self) -> Bool { @flight.phase is not :parked(_) }
pub fn Pilot.is_home(self) -> Bool { @flight.phase is :parked(field) and field.kind == :home }

pub fn Pilot.is_diverting(self) -> Bool { @flight.is_diverting() }

pub fn Pilot.has_completed(self) -> Bool {
  claim result == (@task.rounded.size == @task.points.size and @parked_at()?.kind == :home)

  @is_home() and @task.next() is none
}

pub fn Pilot.can_launch(self) -> Bool { @is_home() and not @has_completed() }

// The turning points that can be stops. On the ground that's all of them, since a launch starts the
// task again.
pub fn Pilot.turns_left(self) -> [TurningPoint] {
  @task.points[if @is_flying() { @task.rounded.size } else { 0 }..]
}

// Whether the pilot has been sent somewhere that's still worth going to.
pub fn Pilot.is_aimed(self, tick: Int) -> Bool {
  @route.first_stop() is some(stop) and not stop.has_died(tick)
}

// A flight is also circling as it leaves the tow or gives up a landing, wherever that may be.
pub fn Pilot.is_climbing(self, now: Int) -> Bool {
  some(:cloud(thermal)) = @route.first_stop() else return false
  @flight.phase is :circling and thermal.is_rising(now) and @is_in(thermal, now + 1)
}

// A pilot who has no margin left is busy landing, and takes no orders.
pub fn Pilot.is_listening(self) -> Bool {
  match @flight.phase {
    :parked(_) => @can_launch()
    :landing(_) => @flight.can_break_off()
    else => true
  }
}

pub fn Pilot.obey(edit self, order: Order) {
  claim @flight.fix == old @flight.fix and @flight.is_hurrying == old @flight.is_hurrying
  claim if old @is_flying() { has_answered(old self, self, order) }
  claim if old @can_launch() { has_taken(old @route, @route, order) }

  // An addition doesn't disturb a tow, a glide or a climb.
  claim if old @flight.phase is not :landing(_) { identical(@flight, old @flight) }

  // A sixth stop changes nothing at all.
  claim if order is :add(_) and old @route.stops().size == 5 { identical(self, old self) }

  if not @is_listening() or @route.is_too_full_for(order) { return }
  @flight.break_off()
  @route.apply(order)
}

pub fn Pilot.undo(edit self) {
  claim identical(@flight, old @flight) and has_undone(old @route, @route)

  @route.undo()
}

pub fn Pilot.set_hurry(edit self, is_on: Bool) {
  claim has_only_set_hurry(old self, self, is_on)

  @flight.set_hurry(is_on)
}

pub spec fn has_only_set_hurry(before: Pilot, now: Pilot, is_on: Bool) -> Bool {
  has_set_hurry(before.flight, now.flight, is_on)
    and identical(now.task, before.task)
    and now.route.stops() == before.route.stops()
    and now.route.field() == before.route.field()
}

// In the air, the only pilot who ignores an order is one who's landing with under 50 m of margin.
// With that much, they give up the landing.
pub spec fn has_answered(before: Pilot, now: Pilot, order: Order) -> Bool {
  if before.flight.phase is :landing(_) and not has_margin_for_orders(before.flight) {
    return identical(now, before)
  }

  (now.flight.is_soaring() or now.flight.phase is :towed or before.route.is_too_full_for(order))
    and has_taken(before.route, now.route, order)
}

// A task has to be done in one flight, so each launch starts it afresh.
pub fn Pilot.launch(edit self) {
  proved require @can_launch()
  claim @flight.phase is :towed and @task.points == old @task.points and @task.rounded.is_empty()
  claim identical(@route, old @route)

  @flight.launch()
  @task = Task(@task.points)
}

// Tow's choice takes the place of a first cloud that has died, and the rest of the route follows.
pub fn Pilot.take_first_cloud(edit self, choice: Thermal?) {
  if choice is some(thermal) {
    @route.replace_first_stop(:cloud(thermal))
  } else {
    @route.drop_first_stop()
  }
}

pub fn Pilot.advance(edit self, tick: Int) -> List<News> {
  claim if @flight.phase is :towed { old @flight.phase is :towed }
  claim if old @flight.is_soaring() { has_soared(old self, old @stop_due(tick), @flight, tick) }
  claim keeps_landing(old @flight, @flight)
  claim keeps_hurry(old @flight, @flight)
  claim if old @flight.is_soaring() { lands_with_reason(old self, @flight) }
  claim if old @flight.is_soaring() { climbs_only_in_lift(old self, @flight, tick) }
  claim if old @stop_due(tick) is some(stop) {
    identical(@flight, making_for(old @flight, stop, tick))
  }

  claim if old @stop_due(tick) is not none and @flight.phase is :landing(_) | :parked(_) {
    @is_diverting()
  }

  claim if old @is_flying() { @route.stops() == still_to_do(old self, self, tick) }

  // A field that they were sent to holds for the whole flight, and not for the next.
  claim if old @is_flying() {
    @route.field() == if @is_flying() { old @route.field() } else { none }
  }

  claim if old @is_flying() {
    has_counted_turn(old self, self, tick)
  } else {
    identical(self, old self)
  }

  var news = List<News>()
  was_soaring = @flight.is_soaring()
  match @flight.phase {
    :parked(_) => return news
    :towed => {
      @route.strike_off_dead_clouds(tick)
      @flight.follow_tug(@target(tick))
    }
    :landing(_) => @flight.continue_landing()
    :gliding(_, _) | :circling => news = @fly_route(tick)
  }

  news.append(@round_turning_point(tick))
  @clear_route_for_landing()
  news + @landing_calls(was_soaring)
}

fn Pilot.fly_route(edit self, tick: Int) -> List<News> {
  proved require @flight.is_soaring()
  claim @flight.phase is not :towed and @route.field() == old @route.field()
  claim keeps_hurry(old @flight, @flight)
  claim has_soared(old self, old @stop_due(tick), @flight, tick)
  claim lands_with_reason(old self, @flight)
  claim climbs_only_in_lift(old self, @flight, tick)
  claim if old @stop_due(tick) is some(stop) {
    identical(@flight, making_for(old @flight, stop, tick))
  }

  claim if old @stop_due(tick) is not none and @flight.phase is :landing(_) | :parked(_) {
    @is_diverting()
  }

  claim @route.stops() == survivors((old @route.stops())[stops_ended(old self, tick)..], tick)

  done = @stops_done(tick)
  news = calls_on_leaving(done, tick)
  @route.drop_first_stops(done.size)
  @route.strike_off_dead_clouds(tick)
  @soar(tick)
  news
}

// A later cloud that has died was never set off for, so it has no call.
fn calls_on_leaving(stops: [Stop], tick: Int) -> List<News> {
  var news = List<News>()
  if stops.first()?.has_died(tick) == true { news.push(:lift_died) }
  if stops.any(stop => stop is :cloud(thermal) and thermal.is_rising(tick)) {
    news.push(:topped_out)
  }

  news
}

// Rounds the next turning point if the glider is now in its zone, and strikes it off the route.
fn Pilot.round_turning_point(edit self, tick: Int) -> List<News> {
  claim identical(@flight, old @flight) and has_counted_turn(old self, self, tick)
  claim @route.stops() == unrounded(old @route.stops(), old @task, @task)
  claim @route.field() == old @route.field()

  done = @task.rounded.size
  @task.pass_over(@flight.fix.at, tick)
  if @task.rounded.size == done { return [] }
  @route.strike_off_turn(@task.points[done])
  [:rounded(@task.points[done].name)]
}

// A landing clears the stops as it begins, and the field once it's over.
fn Pilot.clear_route_for_landing(edit self) {
  claim identical(@flight, old @flight)
  claim @route.stops()
    == if @flight.phase is :landing(_) | :parked(_) { [] } else { old @route.stops() }
  claim @route.field() == if @is_flying() { old @route.field() } else { none }

  if @flight.phase is :landing(_) { @route.clear_stops() }
  if @flight.phase is :parked(_) { @route = Route() }
}

fn Pilot.landing_calls(self, was_soaring: Bool) -> List<News> {
  match @flight.phase {
    :landing(landing) if was_soaring => {
      field = landing.approach.field
      [if landing.is_diversion { :diverting(field) } else { :final_glide(field) }]
    }
    :parked(field) => [:landed(field)]
    else => []
  }
}

// Wherever a tick takes the glider counts toward the task, whether it's on tow, gliding, circling
// or landing.
pub spec fn has_counted_turn(before: Pilot, now: Pilot, tick: Int) -> Bool {
  has_passed_over(before.task, now.task, Rounding { at: now.flight.fix.at, tick })
}

// A tick never adds or reorders stops. It takes off those at the front that are done, unless the
// pilot is on tow, and then any later cloud that has died and any turning point that it rounds. A
// landing has none.
spec fn still_to_do(before: Pilot, now: Pilot, tick: Int) -> [Stop] {
  if now.flight.phase is :landing(_) | :parked(_) { return [] }
  unrounded(
    survivors(before.route.stops()[stops_ended(before, tick)..], tick),
    before.task,
    now.task,
  )
}

spec fn unrounded(stops: [Stop], before: Task, now: Task) -> [Stop] {
  if now.rounded.size == before.rounded.size { return stops }
  stops.filter(stop => stop != :turn(before.points[before.rounded.size]))
}

// Short of a diversion, the player never loses a stop that the pilot hasn't been to and still
// could.
pub proof fn skips_no_stop(pilot: Pilot, index: Int, tick: Int) {
  require pilot.flight.is_soaring() or pilot.flight.phase is :towed
  require 0 <= index < pilot.route.stops().size

  spec stop = pilot.route.stops()[index]
  claim if advanced(pilot, tick) returns now
      and not now.is_diverting()
      and not now.route.stops().has(stop) {
    is_done(stop, pilot.flight.fix, none, tick) or is_done(stop, now.flight.fix, none, tick)
  }

  ended = stops_ended(pilot, tick)
  if index >= ended and not stop.has_died(tick) {
    prove pilot.route.stops()[ended..][index - ended] == stop
    prove survivors(pilot.route.stops()[ended..], tick).has(stop)
    prove pilot.stop_due(tick) is not none
  }
}

// Adding stops or a field changes nothing until the stops before them are done. The pilot with the
// longer route flies the same tick, and still has the other's stops first, so it holds at the next.
pub proof fn adding_changes_nothing(pilot: Pilot, longer: Pilot, added: [Stop], tick: Int) {
  require identical(longer.flight, pilot.flight) and identical(longer.task, pilot.task)
  require longer.route.stops() == pilot.route.stops() + added and pilot.stop_due(tick) is not none
  claim if advanced(pilot, tick) returns now and advanced(longer, tick) returns also {
    identical(also.flight, now.flight)
      and identical(also.task, now.task)
      and also.route.stops().starts_with(now.route.stops())
  }

  ended = stops_ended(pilot, tick)
  prove every i in 0..=ended { longer.route.stops()[i] == pilot.route.stops()[i] }
  prove stops_ended(longer, tick) == ended

  // The same stop is due for both, and a tick toward it depends on nothing else.
  prove longer.stop_due(tick) == pilot.stop_due(tick)
  prove longer.route.stops()[ended..][1..] == pilot.route.stops()[ended..][1..] + added
  prove survivors(longer.route.stops()[ended..], tick)
    == survivors(pilot.route.stops()[ended..], tick) + added.filter(stop => not stop.has_died(tick))
}

// Stops are flown in the order given, so the one that's due is the first that isn't done.
spec fn Pilot.stop_due(self, tick: Int) -> Stop? {
  if @flight.is_soaring() or @flight.phase is :towed {
    @route.stops().get(stops_ended(self, tick))
  } else {
    none
  }
}

// A tow keeps to its first stop until the release.
spec fn stops_ended(pilot: Pilot, tick: Int) -> Int {
  if pilot.flight.phase is :towed { return 0 }
  pilot.route.stops()
      .find_where(stop => not is_done(stop, pilot.flight.fix, pilot.task.next(), tick))
    else pilot.route.stops().size
}

// The turning point that's `next` goes as it's rounded, and not here.
spec fn is_done(stop: Stop, fix: Fix, next: TurningPoint?, tick: Int) -> Bool {
  match stop {
    :cloud(thermal) => {
      seconds = 4 * (tick - thermal.born)
      (x, y) = (
        thermal.source.x + thermal.wind.east * seconds,
        thermal.source.y + thermal.wind.south * seconds,
      )
      not (thermal.born <= tick < thermal.ends)
        or (fix.height >= thermal.top and is_near(fix, x, y, 300))
    }
    :place(place) => fix.at == place
    :turn(point) => next != point and is_near(fix, point.at.x, point.at.y, 1500)
  }
}

spec fn is_near(fix: Fix, x: Int, y: Int, meters: Int) -> Bool {
  (x - fix.at.x) * (x - fix.at.x) + (y - fix.at.y) * (y - fix.at.y) <= meters * meters
}

// A tick toward a stop, which knows nothing of the rest of the route. Only claims use it.
fn making_for(take flight: Flight, stop: Stop, tick: Int) -> Flight {
  if flight.phase is :towed {
    flight.follow_tug(stop.at(tick))
  } else if stop is :cloud(thermal) and flight.fix.at.is_within(300, thermal.place(tick)) {
    flight.circle(min(thermal.lift(), thermal.top - flight.fix.height + flight.wing.sink()))
  } else {
    flight.glide_toward(stop.at(tick))
  }

  flight
}

// A pilot's next move is to circle in their thermal, or else to glide toward their stop or their
// goal, and they divert exactly when it would leave no margin. The only other landing is the one
// that they meant, once no stop is due.
spec fn has_soared(pilot: Pilot, due: Stop?, now: Flight, tick: Int) -> Bool {
  if due is some(:cloud(thermal)) and pilot.is_in(thermal, tick) {
    has_circled(pilot.flight, now, pilot.lift_in(thermal))
  } else if due is none
      and pilot.destination() is some(field)
      and can_begin_final_glide(pilot.flight, field) {
    is_on_final_glide(now, field) and has_set_off(pilot.flight, now, field)
  } else {
    has_glided(pilot.flight, now, due?.at(tick) else pilot.goal())
  }
}

// A pilot who isn't diverting only lands where they were told to, or at home after the last turn.
spec fn lands_with_reason(pilot: Pilot, now: Flight) -> Bool {
  if now.phase is :landing(landing) and not landing.is_diversion {
    field = landing.approach.field
    pilot.route.field() == field
      or (field == now.world.home() and pilot.task.rounded.size == pilot.task.points.size)
  }
}

// Off the tow, a glider only gains height in a thermal that's still rising, and never above its
// top.
spec fn climbs_only_in_lift(pilot: Pilot, now: Flight, tick: Int) -> Bool {
  if now.fix.height > pilot.flight.fix.height {
    pilot.stop_due(tick) is some(:cloud(thermal))
      and thermal.born <= tick < thermal.ends
      and pilot.is_in(thermal, tick)
      and now.fix.height <= thermal.top
  }
}

// The place that the pilot is making for.
pub fn Pilot.target(self, tick: Int) -> Point {
  if @flight.phase is :landing(landing) { return landing.approach.field.at }
  @route.first_stop()?.at(tick) else @goal()
}

// Where the pilot presses on to, after their stops.
fn Pilot.goal(self) -> Point {
  @route.field()?.at else @task.next()?.at else @flight.world.home().at
}

// The field to land at, once there's nowhere else to go first.
fn Pilot.destination(self) -> Field? {
  if @route.field() is none and @task.next() is none {
    @flight.world.home()
  } else {
    @route.field()
  }
}

fn Pilot.is_in(self, thermal: Thermal, tick: Int) -> Bool {
  @flight.fix.at.is_within(core_radius, thermal.place(tick))
}

// The lift stops at cloudbase.
fn Pilot.lift_in(self, thermal: Thermal) -> Int {
  min(thermal.lift(), thermal.top - @flight.fix.height + @flight.wing.sink())
}

// It's for a pilot who's waiting. One who's flying does it as part of each tick.
pub fn Pilot.strike_off_dead_clouds(edit self, tick: Int) {
  claim identical(@flight, old @flight) and @route.field() == old @route.field()
  claim @route.stops() == survivors(old @route.stops(), tick)

  @route.strike_off_dead_clouds(tick)
}

// The stops at the front of the route that are done.
fn Pilot.stops_done(self, tick: Int) -> List<Stop> {
  claim if @flight.is_soaring() { result == @route.stops()[..stops_ended(self, tick)] }

  // On most ticks there are none, so the list isn't worth making.
  if not (@route.first_stop() is some(first) and @is_done_with(first, tick)) { return [] }
  var stops = @route.stops()
  stops.truncate(stops.find_where(stop => not @is_done_with(stop, tick)) else stops.size)
  stops
}

fn Pilot.is_done_with(self, stop: Stop, tick: Int) -> Bool {
  claim result == is_done(stop, @flight.fix, @task.next(), tick)

  match stop {
    :cloud(thermal) =>
      not thermal.is_rising(tick) or (@is_in(thermal, tick) and @flight.fix.height >= thermal.top)
    :place(place) => @flight.fix.at == place

    // One that would count goes as it's rounded.
    :turn(point) => @task.next() != point and @flight.fix.at.is_within(zone_radius, point.at)
  }
}

fn Pilot.soar(edit self, tick: Int) {
  proved require @flight.is_soaring()
  claim @flight.phase is not :towed and identical(@route, old @route)
  claim lands_with_reason(old self, @flight)
  claim keeps_hurry(old @flight, @flight)
  claim has_soared(old self, @route.first_stop(), @flight, tick)
  claim if @route.first_stop() is some(stop) {
    identical(@flight, making_for(old @flight, stop, tick))
  }

  if @route.first_stop() is some(:cloud(thermal)) and @is_in(thermal, tick) {
    @flight.circle(@lift_in(thermal))
  } else if not @route.has_stops()
      and @destination() is some(field)
      and @flight.try_to_land(field) {
    @flight.continue_landing()
  } else {
    @flight.glide_toward(@target(tick))
  }
}
