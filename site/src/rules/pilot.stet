// A pilot, who has a glider, a task and a route, and what the player can do to them. What they do
// as time passes is in pilot/tick.stet.
import ./flight {
  Flight, can_begin_final_glide, has_circled, has_glided, has_margin_for_orders, has_set_off,
  has_set_hurry, is_on_final_glide, keeps_hurry, keeps_landing,
}
import ./order { Order }
import ./route { Route, Stop, has_taken, has_undone, survivors }
import ./space { Fix, Point }
import ./task { Rounding, Task, TurningPoint, has_passed_over, zone_radius }
import ./weather { Thermal }
import ./world { Field }

part pilot/tick, pilot/tick_specs

pub type Pilot { pub readonly flight: Flight, pub readonly task: Task, pub readonly route: Route }
  claim every method except [launch, advance, round_turning_point] { identical(@task, old @task) }
  claim every method except [set_hurry] {
    if @flight.is_hurrying { old @flight.is_hurrying }
  }

pub fn Pilot.new(take flight: Flight, take task: Task) -> Pilot {
  Pilot { flight, task, route: Route() }
}

pub fn Pilot.parked_at(self) -> Field? {
  if @flight.phase is :parked(field) { field } else { none }
}

pub fn Pilot.is_flying(self) -> Bool { @flight.phase is not :parked(_) }
pub fn Pilot.is_home(self) -> Bool { @flight.phase is :parked(field) and field.kind == :home }

pub fn Pilot.is_diverting(self) -> Bool { @flight.is_diverting() }

pub fn Pilot.has_completed(self) -> Bool {
  claim result == (@task.rounded.size == @task.points.size and @parked_at()?.kind == :home)

  @is_home() and @task.next() is none
}

pub fn Pilot.can_launch(self) -> Bool { @is_home() and not @has_completed() }

// The turning points that can be stops. On the ground that's all of them, since a launch starts the
// task again.
pub fn Pilot.turns_left(self) -> [TurningPoint] {
  @task.points[if @is_flying() { @task.rounded.size } else { 0 }..]
}

// Whether the pilot has been sent somewhere that's still worth going to.
pub fn Pilot.is_aimed(self, tick: Int) -> Bool {
  @route.first_stop() is some(stop) and not stop.has_died(tick)
}

// A flight is also circling as it leaves the tow or gives up a landing, wherever that may be.
pub fn Pilot.is_climbing(self, now: Int) -> Bool {
  some(:cloud(thermal)) = @route.first_stop() else return false
  @flight.phase is :circling and thermal.is_rising(now) and @is_in(thermal, now + 1)
}

// A pilot who has no margin left is busy landing, and takes no orders.
pub fn Pilot.is_listening(self) -> Bool {
  match @flight.phase {
    :parked(_) => @can_launch()
    :landing(_) => @flight.can_break_off()
    else => true
  }
}

pub fn Pilot.obey(edit self, order: Order) {
  claim @flight.fix == old @flight.fix and @flight.is_hurrying == old @flight.is_hurrying
  claim if old @is_flying() { has_answered(old self, self, order) }
  claim if old @can_launch() { has_taken(old @route, @route, order) }

  // An addition doesn't disturb a tow, a glide or a climb.
  claim if old @flight.phase is not :landing(_) { identical(@flight, old @flight) }

  // A sixth stop changes nothing at all.
  claim if order is :add(_) and old @route.stops().size == 5 { identical(self, old self) }

  if not @is_listening() or @route.is_too_full_for(order) { return }
  @flight.break_off()
  @route.apply(order)
}

// In the air, the only pilot who ignores an order is one who's landing with under 50 m of margin.
// With that much, they give up the landing.
spec fn has_answered(before: Pilot, now: Pilot, order: Order) -> Bool {
  if before.flight.phase is :landing(_) and not has_margin_for_orders(before.flight) {
    return identical(now, before)
  }

  (now.flight.is_soaring() or now.flight.phase is :towed or before.route.is_too_full_for(order))
    and has_taken(before.route, now.route, order)
}

// This lets a claim use `Pilot.obey`.
pub fn obeyed(take pilot: Pilot, order: Order) -> Pilot {
  pilot.obey(order)
  pilot
}

pub fn Pilot.undo(edit self) {
  claim has_undone(old @route, @route) and identical(self, Pilot { ..old self, route: @route })

  @route.undo()
}

// This lets a claim use `Pilot.undo`.
pub fn undone(take pilot: Pilot) -> Pilot {
  pilot.undo()
  pilot
}

pub fn Pilot.set_hurry(edit self, is_on: Bool) {
  claim has_only_set_hurry(old self, self, is_on)

  @flight.set_hurry(is_on)
}

// It names no other part of a pilot, so it also covers any that's added later.
pub spec fn has_only_set_hurry(before: Pilot, now: Pilot, is_on: Bool) -> Bool {
  has_set_hurry(before.flight, now.flight, is_on)
    and identical(now, Pilot { ..before, flight: now.flight })
}

// It's for a pilot who's waiting. One who's flying does it as part of each tick.
pub fn Pilot.strike_off_dead_clouds(edit self, tick: Int) {
  claim identical(@flight, old @flight) and @route.field() == old @route.field()
  claim @route.stops() == survivors(old @route.stops(), tick)

  @route.strike_off_dead_clouds(tick)
}

// A task has to be done in one flight, so each launch starts it afresh.
pub fn Pilot.launch(edit self) {
  proved require @can_launch()
  claim @flight.phase is :towed and @task.points == old @task.points and @task.rounded.is_empty()
  claim identical(@route, old @route)

  @flight.launch()
  @task = Task(@task.points)
}

// Tow's choice takes the place of a first cloud that has died, and the rest of the route follows.
pub fn Pilot.take_first_cloud(edit self, choice: Thermal?) {
  if choice is some(thermal) {
    @route.replace_first_stop(:cloud(thermal))
  } else {
    @route.drop_first_stop()
  }
}
