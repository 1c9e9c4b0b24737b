// These lay random routes over the real map, and compare the flights and their labels with a slow
// model. The model is a player who keeps the route on paper, watches every tick, and only ever
// gives single orders.
import random
import ../rules/clock { minutes }
import ../rules/day { Day }
import ../rules/first_cloud
import ../rules/forecast { after_queueing, try_out }
import ../rules/order { Order }
import ../rules/pilot { Pilot }
import ../rules/route { Stop }
import ../rules/space { Fix, meter }
import ../rules/world { Field }
import ../words { climb_rate, meters, label }
import ./season { briefings }
import ./vale

// `is_new` marks the stop that the label is about.
data Line { stop: Stop, is_new: Bool = false }

data Logbook { track: List<Fix> = [], climbed: Int = 0, note: Text? = none }

fn is_dead(line: Line, tick: Int) -> Bool { line.stop is :cloud(thermal) and tick >= thermal.ends }

fn is_done(line: Line, pilot: Pilot, tick: Int) -> Bool {
  fix = pilot.flight.fix
  match line.stop {
    :cloud(thermal) => tick >= thermal.ends
      or (fix.height >= thermal.top and fix.at.distance_to(thermal.place(tick)) <= 300.0)
    :place(place) => fix.at == place
    :turn(point) => fix.at.distance_to(point.at) <= 1500.0
  }
}

fn single_order(lines: [Line], field: Field?) -> Order {
  match lines.first()?.stop {
    some(:cloud(thermal)) => :go_to(:cloud(thermal))
    some(:place(place)) => :go_to(:place(place))
    some(:turn(point)) => :go_to(:place(point.at))
    none => if field is some(named) { :land_at(named) } else { :fly_task }
  }
}

fn wait_for_tow(edit day: Day, index: Int, edit lines: List<Line>) {
  day.order(index, :fly_task)
  while day.queue.first() != index or day.tug != :ready { day.advance() }
  first = lines.remove(0)
  lines.retain(line => not is_dead(line, day.tick))
  if not is_dead(first, day.tick) {
    lines.insert(0, first)
  } else if first_cloud.choose(day.pilots[index], day.clouds(), day.tick) is some(thermal) {
    lines.insert(0, Line { stop: :cloud(thermal) })
  }
}

fn flown_by_hand(take day: Day, index: Int, take lines: List<Line>, field: Field?) -> Logbook {
  var log = Logbook {}
  if not day.pilots[index].is_flying() { wait_for_tow(edit day, index, edit lines) }
  loop {
    (before, tick) = (day.pilots[index], day.tick + 1)
    has_stops = not lines.is_empty()
    lines.retain(line => not is_dead(line, tick))
    while not lines.is_empty() and before.flight.is_soaring() and is_done(lines[0], before, tick) {
      line = lines.remove(0)
      if line.is_new and line.stop is :place(_) {
        log.note = "Pass here at {meters(before.flight.fix.height)}"
      } else if line.is_new and line.stop is :turn(_) {
        log.note = "Won't count before the {before.task.next()?.name else "end"}"
      }
    }

    // A tow holds its course for a cloud that dies.
    is_held = before.flight.phase is :towed and not before.is_aimed(tick)
    if not is_held and before.flight.phase is not :landing(_) {
      day.order(index, single_order(lines, field))
    }

    day.advance()
    now = day.pilots[index]
    log.track.push(now.flight.fix)
    if before.flight.is_soaring() and lines.first()?.is_new == true {
      log.climbed += max(0, now.flight.fix.height - before.flight.fix.height)
    }

    if before.is_flying() and now.task.rounded.size > before.task.rounded.size {
      point = now.task.points[before.task.rounded.size]
      if lines.has(Line { stop: :turn(point), is_new: true }) {
        log.note = "Round the {point.name} at {meters(now.flight.fix.height)}"
      }

      lines.retain(line => line.stop != :turn(point))
    }

    if now.is_diverting() and has_stops {
      lines.clear()
      log.note = "Too low: would divert to {landing_field(now)}"
    }

    if not now.is_flying() { return log }
  }
}

fn landing_field(pilot: Pilot) -> Text {
  :landing(landing) = pilot.flight.phase else panic("not landing")
  landing.approach.field.name
}

fn label_in(log: Logbook, stop: Stop, pilot: Pilot) -> Text {
  if log.note is some(note) { return note }
  :cloud(thermal) = stop else panic("the stop was never done")
  if log.climbed < meter { return "No climb left by then" }
  "Climb {meters(log.climbed)} at {climb_rate(thermal, pilot.flight.wing)}"
}

fn flown_alone(take day: Day, index: Int) -> List<Fix> {
  while day.queue.has(index) { day.advance() }
  var track = List<Fix>()
  while day.pilots[index].is_flying() {
    day.advance()
    track.push(day.pilots[index].flight.fix)
  }

  track
}

// It's mostly near the end of the route, so that many routes can be flown to their ends.
fn random_stop(day: Day, pilot: Pilot, edit rng: random.Rng) -> Stop {
  from = pilot.route.stops().last()?.at(day.tick) else pilot.flight.fix.at
  rising = day.clouds().filter(cloud => cloud.is_rising(day.tick))
  near = rising.sorted_by(cloud => cloud.place(day.tick).squared_distance_to(from))
  match rng.below(8) {
    0 | 1 if rng.choice(pilot.turns_left()) is some(point) => :turn(point)
    2 | 3 => :place(from.moved(7.0 * rng.float(), 4000.0 * rng.float()))
    else => :cloud(near[rng.below(4)])
  }
}

test "a route is flown as the model flies it, and each label says what then happens" {
  set_time_limit(120s)
  seed = each(0..200)
  is_hurrying = seed >= 150
  var rng = random.new(seed)
  var day = briefings[rng.below(5)].begin(vale.survey())
  for _ in 0..rng.below(minutes(240)) { day.advance() }

  // The last of them waits, or else is on tow, climbing or on their way.
  index = rng.below(3)
  for ahead in 0..index { day.order(ahead, :fly_task) }
  if rng.below(2) == 0 or is_hurrying {
    day.order(index, :fly_task)
    while day.queue.has(index) { day.advance() }
    while is_hurrying and not day.pilots[index].flight.is_soaring() { day.advance() }
    day.set_hurry(index, is_hurrying)
    for _ in 0..rng.below(minutes(12)) { day.advance() }
    if day.pilots[index].flight.phase is :landing(_) { return }
  }

  var field: Field? = none
  while day.pilots[index].route.stop_count() < 5 {
    pilot = day.pilots[index]
    stop = random_stop(day, pilot, edit rng)
    shown = label(pilot, :add(stop), try_out(after_queueing(day, index), index, :add(stop))).text
    lines =
      pilot.route.stops().map(earlier => Line { stop: earlier }) + [Line { stop, is_new: true }]
    if pilot.route.has_stops() {
      log = flown_by_hand(day, index, lines, field)
      expect shown == "{"ABCDE"[pilot.route.stop_count()..][..1]}: {label_in(log, stop, pilot)}"
      day.order(index, :add(stop))
      expect flown_alone(day, index) == log.track[if pilot.is_flying() { 0 } else { 1 }..]
    } else {
      day.order(index, :add(stop))
    }

    if rng.below(6) == 0 {
      field = vale.fields[rng.below(vale.fields.size)]
      day.order(index, :land_after(field else panic("just set")))
    }
  }
}
