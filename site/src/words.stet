// How the page puts the state of the day into words.
import math { tau }
import ./club/season { Member }
import ./club/vale
import ./rules/clock { last_tow, time_text }
import ./rules/day { Day }
import ./rules/forecast { Forecast }
import ./rules/glide { Wing }
import ./rules/order { Order }
import ./rules/pilot { News, Pilot }
import ./rules/space { Point, meter, ticks_a_minute, whole }
import ./rules/task { Task, TurningPoint }
import ./rules/weather { Thermal }
import ./rules/world { Wind }

pub fn meters(height: Int) -> Text { "{(height / meter).with_commas()} m" }

pub fn duration(ticks: Int) -> Text { "{ticks.ceil_div(ticks_a_minute)} min" }

const compass_points = [
  "east", "southeast", "south", "southwest", "west", "northwest", "north", "northeast",
]

pub fn direction(from: Point, to: Point) -> Text {
  compass_points[whole(from.angle_to(to) / tau * 8.0).floor_mod(8)]
}

// A wind is named for where it comes from.
pub fn wind(wind: Wind) -> Text {
  (origin, downwind) = (Point { x: 0, y: 0 }, Point { x: wind.east, y: wind.south })
  "{whole(origin.distance_to(downwind) * 3.6)} km/h from the {direction(downwind, origin)}"
}

expect meters(160_049) == "1,600 m"
expect wind(Wind { east: 7 }) == "25 km/h from the west"
expect wind(Wind { east: -3, south: 4 }) == "18 km/h from the northeast"

// How fast a glider would go up in a thermal.
pub fn climb_rate(thermal: Thermal, wing: Wing) -> Text {
  "{(F64(thermal.strength - wing.sink_rate) / F64(meter)).to_fixed(1)} m/s"
}

pub fn status(day: Day, index: Int) -> Text {
  pilot = day.pilots[index]
  match pilot.flight.phase {
    :parked(field) if field.kind != :home => "Landed at {field.name}"
    :parked(_) if pilot.has_completed() => "Home, task complete"
    :parked(_) if day.queue.find(index) is some(place) => "Number {place + 1} for a tow"
    :parked(_) => if day.can_tow(index) { "Ready to launch" } else { "Home" }
    :towed => "On tow"
    :landing(landing) if landing.is_diversion => "Diverting to {landing.approach.field.name}"
    :landing(landing) => "Final glide to {landing.approach.field.name}"
    :gliding(_, _) | :circling => soaring_status(pilot, day.tick)
  }
}

fn soaring_status(pilot: Pilot, now: Int) -> Text {
  going = if pilot.flight.is_hurrying { "Hurrying" } else { "Gliding" }
  match pilot.route.first_stop() {
    some(:cloud(thermal)) if pilot.is_climbing(now) =>
      "Climbing at {climb_rate(thermal, pilot.flight.wing)}"
    some(:cloud(_)) => "{going} to a cloud"
    some(:place(_)) => "{going} to your mark"
    some(:turn(point)) => "{going} to {point.name}"
    none =>
      "{going} to {pilot.route.field()?.name else pilot.task.next()?.name else vale.home.name}"
  }
}

pub fn tug_status(day: Day, members: [Member]) -> Text {
  match day.tug {
    :towing(pilot) => "Towing {members[pilot].title}"
    _ if day.tick >= last_tow => "Put away for the night"
    :returning(_, _, due) => "Back in {duration(due - day.tick)}"
    :ready => "Ready, until {time_text(last_tow)}"
  }
}

// What an order would lead to, and whether that's what the player would want.
pub data Label { text: Text, is_good: Bool }

fn good(text: Str) -> Label { Label { text, is_good: true } }
fn bad(text: Str) -> Label { Label { text, is_good: false } }

// Stops are lettered from A.
pub fn letter(index: Int) -> Text { "{Char(u8(65 + index))}" }

pub fn label(pilot: Pilot, order: Order, preview: Forecast?) -> Label {
  if pilot.route.is_too_full_for(order) { return bad("The route is full") }
  if preview is none and pilot.is_flying() { return bad("Too low to do anything but land") }
  found = if preview is some(forecast) {
    unlettered_label(pilot, order, forecast)
  } else {
    bad("The tow would come too late")
  }

  // A field isn't a stop, so it has no letter.
  if not order.is_addition() or order.stop() is none { return found }
  Label { ..found, text: "{letter(pilot.route.stop_count())}: {found.text}" }
}

fn unlettered_label(pilot: Pilot, order: Order, forecast: Forecast) -> Label {
  // A diversion after the last stop is only on the way to a field.
  if forecast.outcome is some(:diverting(field))
      and (forecast.finish is none or (order.stop() is none and order.field() != field)) {
    return bad("Too low: would divert to {field.name}")
  }

  if order.field() is some(field) {
    return if field.kind == :home { good("Land at home") } else { bad("Land out at {field.name}") }
  }

  finish = forecast.finish else panic("only a diversion cuts a route short")
  match order.stop() {
    some(:cloud(_)) if forecast.climbed < meter => bad("No climb left by then")
    some(:cloud(thermal)) =>
      good("Climb {meters(forecast.climbed)} at {climb_rate(thermal, pilot.flight.wing)}")
    some(:turn(point)) => turn_label(point, finish.task, forecast)
    _ if not pilot.is_flying() and pilot.route.stops_kept_by(order) == 0 => good("Tow this way")
    else => good("Pass here at {meters(finish.height)}")
  }
}

fn turn_label(point: TurningPoint, task: Task, forecast: Forecast) -> Label {
  index = task.points.find(point) else panic("it's one of the pilot's own")
  rounding = task.rounded.get(index)
    else return bad("Won't count before the {task.points[task.rounded.size].name}")
  good("Round the {point.name} at {meters(forecast.track[rounding.tick - forecast.start].height)}")
}

pub fn radio_call(news: News) -> Text {
  match news {
    :no_cloud => "No cloud in reach yet."
    :topped_out => "At cloudbase, pressing on."
    :lift_died => "That thermal has died."
    :rounded(name) => "Round the {name}!"
    :final_glide(field) => "On final glide to {field.name}."
    :diverting(field) => "No margin! Diverting to {field.name}."
    :landed(field) if field.kind == :home => "Home. Put the kettle on."
    :landed(field) => "Down safe at {field.name}."
  }
}
