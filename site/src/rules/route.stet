// The stops that a pilot makes for, in order, and any field that they're to land at afterward.
import ./order { Order }
import ./space { Point }
import ./task { TurningPoint }
import ./weather { Thermal }
import ./world { Field }

pub const max_stops = 5

pub type Stop = cloud(Thermal) | place(Point) | turn(TurningPoint)

pub fn Stop.at(self, tick: Int) -> Point {
  match self {
    :cloud(thermal) => thermal.place(tick)
    :place(place) => place
    :turn(point) => point.at
  }
}

pub fn Stop.has_died(self, tick: Int) -> Bool {
  self is :cloud(thermal) and not thermal.is_rising(tick)
}

type Entry = stop(Stop) | field(Field)

// Stops and fields are kept in one list, in the order that they were given. The last field is the
// one to land at, and the earlier ones are there for Undo to go back to.
pub type Route { entries: List<Entry> }
  claim stops_in(@entries).size <= 5

fn stops_in(entries: [Entry]) -> List<Stop> {
  entries.filter_map(entry => if entry is :stop(stop) { stop } else { none })
}

fn field_in(entries: [Entry]) -> read Field? {
  if entries.last_where(entry => entry is :field(_)) is some(:field(field)) { field } else { none }
}

pub fn Route.new() -> Route {
  claim result.stops().is_empty() and result.field() is none

  Route { entries: [] }
}

// Whether it has neither a stop nor a field.
pub fn Route.is_empty(self) -> Bool { @entries.is_empty() }

pub fn Route.stops(self) -> List<Stop> { stops_in(@entries) }

pub fn Route.stop_count(self) -> Int {
  claim result == @stops().size

  @entries.count(entry => entry is :stop(_))
}

pub fn Route.has_stops(self) -> Bool {
  claim result == not @stops().is_empty()

  @entries.any(entry => entry is :stop(_))
}

pub fn Route.first_stop(self) -> read Stop? {
  claim result == @stops().first()

  if @entries.first_where(entry => entry is :stop(_)) is some(:stop(stop)) { stop } else { none }
}

// The field to land at after all the stops, instead of flying the task.
pub fn Route.field(self) -> read Field? { field_in(@entries) }

// How many of the stops the order would keep, which all come before what it gives.
pub fn Route.stops_kept_by(self, order: Order) -> Int {
  if order.is_addition() { @stop_count() } else { 0 }
}

pub fn Route.is_too_full_for(self, order: Order) -> Bool {
  order is :add(_) and @stop_count() == max_stops
}

pub fn Route.apply(edit self, order: Order) {
  claim has_taken(old self, self, order)

  if @is_too_full_for(order) { return }
  match order {
    :go_to(stop) => {
      @clear_stops()
      @entries.push(:stop(stop))
    }
    :land_at(field) => @entries = [:field(field)]
    :fly_task => @entries.clear()
    :add(stop) => @entries.push(:stop(stop))
    :land_after(field) => @entries.push(:field(field))
  }
}

// Nobody takes a sixth stop.
pub spec fn has_taken(before: Route, now: Route, order: Order) -> Bool {
  if order is :add(_) and before.stops().size == 5 { return identical(now, before) }
  match order {
    :go_to(stop) => now.stops() == [stop] and now.field() == before.field()
    :land_at(field) => now.stops().is_empty() and now.field() == field
    :fly_task => now.stops().is_empty() and now.field() is none
    :add(stop) => now.stops() == before.stops() + [stop] and now.field() == before.field()
    :land_after(field) => now.stops() == before.stops() and now.field() == field
  }
}

// Takes back the newest stop or field. A field with no stop left before it is there to stay.
pub fn Route.undo(edit self) {
  claim has_undone(old self, self)

  if @has_stops() { _ = @entries.pop() }
}

// It takes off a field that no stop was added after, or else the last stop, and never both.
pub spec fn has_undone(before: Route, now: Route) -> Bool {
  stops = before.stops()
  if stops.is_empty() { return identical(now, before) }
  if before.entries.last() is some(:field(_)) { return now.stops() == stops }
  now.stops() == stops[..stops.size - 1] and now.field() == before.field()
}

// The new stop stands in for the old one, so Undo still takes back a field that came after that.
pub fn Route.replace_first_stop(edit self, stop: Stop) {
  claim @stops() == [stop] + (old @stops())[min(1, old @stops().size)..]
  claim @field() == old @field()

  if @entries.find_where(entry => entry is :stop(_)) is some(first) {
    @entries[first] = :stop(stop)
  } else {
    @entries.push(:stop(stop))
  }
}

pub fn Route.drop_first_stops(edit self, count: Int) {
  proved require 0 <= count <= @stops().size
  claim @stops() == (old @stops())[count..] and @field() == old @field()

  for dropped in 0..count {
    invariant @stops() == (old @stops())[dropped..] and @field() == old @field()

    @drop_first_stop()
  }
}

pub fn Route.drop_first_stop(edit self) {
  claim @stops() == (old @stops())[min(1, old @stops().size)..] and @field() == old @field()

  first = @entries.find_where(entry => entry is :stop(_)) else return
  _ = @entries.remove(first)
}

// A later cloud goes as soon as it dies. The first stop stays until the pilot gives it up.
pub fn Route.strike_off_dead_clouds(edit self, tick: Int) {
  claim @stops() == survivors(old @stops(), tick) and @field() == old @field()

  first = @entries.find_where(entry => entry is :stop(_)) else return
  (front, later) = (@entries[..first + 1], @entries[first + 1..])
  if not later.any(entry => entry is :stop(stop) and stop.has_died(tick)) { return }
  alive = keeping(later, stop => not stop.has_died(tick))
  proof {
    reads_in_parts(front, later)
    reads_in_parts(front, alive)
    prove @stops()[..1] == stops_in(front) and @stops()[1..] == stops_in(later)
  }

  @entries = front + alive
}

pub spec fn survivors(stops: [Stop], tick: Int) -> [Stop] {
  if stops.size <= 1 { return stops }
  stops[..1] + stops[1..].filter(stop => not stop.has_died(tick))
}

pub fn Route.strike_off_turn(edit self, point: TurningPoint) {
  claim @stops() == (old @stops()).filter(stop => stop != :turn(point))
  claim @field() == old @field()

  @entries = keeping(@entries, stop => stop != :turn(point))
}

pub fn Route.clear_stops(edit self) {
  claim @stops().is_empty() and @field() == old @field()

  @entries.retain(entry => entry is :field(_))
}

fn keeping(entries: [Entry], is_kept: fn(Stop) -> Bool) -> List<Entry> {
  claim stops_in(result) == stops_in(entries).filter(is_kept)
  claim field_in(result) == field_in(entries) and result.size <= entries.size

  var kept = List<Entry>()
  for at, entry in entries {
    invariant stops_in(kept) == stops_in(entries[..at]).filter(is_kept)
    invariant field_in(kept) == field_in(entries[..at]) and kept.size <= at

    proof reads_in_parts(entries[..at], [entry])
    proof reads_in_parts(kept, [entry])
    if entry is :stop(stop) and not is_kept(stop) { continue }
    kept.push(entry)
  }

  kept
}

proof fn reads_in_parts(front: [Entry], back: [Entry]) {
  require front.size + back.size <= Size.max_items()
  claim stops_in(front + back) == stops_in(front) + stops_in(back)
  claim field_in(front + back)
    == if field_in(back) is none { field_in(front) } else { field_in(back) }
}
