// The day that's being played, and the clock that drives it.
import router
import widgets/dialog
import ./aiming
import ./club/season { briefings }
import ./club/vale
import ./rules/clock { sunset }
import ./rules/day { Day }
import ./rules/forecast { next_leg, rest_of_route, whole_route_after_wait }
import ./rules/order { Order }
import ./rules/space { Point }

pub table Pace | ticks_a_second: F64 {
  paused       | 0.0
  steady       | 8.0
  fast         | 24.0
}

// The orders that need no aiming.
pub table Shortcut | label: Str {
  tow              | "Tow"
  cancel           | "Cancel"
  home             | "Home"
  resume           | "Resume"
}

pub type Popup = days | help

pub var terrain = vale.survey()
pub var day_number = 0
pub var day = briefings[0].begin(@terrain)
pub var pace = Pace.paused
pub var selected = 0
pub var popup: Popup? = none

// How far time has run into the next tick, from 0 to 1. It only smooths the picture.
pub var part_tick = 0.0

// The day as the last order left it. All that has happened since follows from that.
var day_as_ordered: Day? = none

pub live briefing = briefings[@day_number]
pub live members = @briefing.entries.map(entry => entry.member)
pub live is_evening = @day.is_over()
pub live is_under_way = @day.tick > 0 and not @is_evening
pub live time_of_day = if @is_evening { sunset } else { @day.tick }
pub live clouds = @day.clouds()
pub live rising = @clouds.filter(thermal => thermal.is_rising(@day.tick))

pub live outlines: List<List<Point>> = @day.pilots.map(pilot => {
  if pilot.is_flying() { pilot.flight.outline().map(corner => corner.at) } else { [] }
})

pub live next_legs = @day.pilots.map(pilot => next_leg(pilot, @day.tick))
pub live warnings = @next_legs.map(leg => leg.time_to_diversion())

// A whole route is too long to fly at every tick, so it's flown once for each order or selection.
live selected_route = if @day_as_ordered is some(ordered) {
  whole_route_after_wait(ordered, @selected)
} else {
  none
}

pub live selected_forecast = rest_of_route(@selected_route, @next_legs[@selected])

pub live fields_in_reach =
  vale.fields.filter(field => @day.pilots[@selected].flight.can_reach(field))

// Every control drops an order that was left half aimed, which would otherwise hold the clock.
pub fn set_pace(chosen: Pace) {
  aiming.cancel()
  @pace = chosen
}

pub fn show(chosen: Popup?) {
  aiming.cancel()
  @popup = chosen
}

pub fn select(pilot: Int) {
  aiming.cancel()
  @selected = pilot
}

fn change_plans(change: fn(edit Day)) {
  change(edit @day)
  @day_as_ordered = @day
}

pub fn give(pilot: Int, order: Order) {
  extends_route = @day.pilots[pilot].route.stops_kept_by(order) > 0
  change_plans(day => day.order(pilot, order))

  // The clock waits at noon for the first tow, but stays paused for the rest of a route.
  if @day.tick == 0 and @pace == :paused and not extends_route { @pace = :steady }
}

pub fn undo(pilot: Int) {
  select(pilot)
  change_plans(day => day.undo(pilot))
}

pub fn toggle_hurry(pilot: Int) {
  if not @day.pilots[pilot].flight.is_soaring() { return }
  select(pilot)
  change_plans(day => day.set_hurry(pilot, not day.pilots[pilot].flight.is_hurrying))
}

pub fn shortcut_for(index: Int) -> Shortcut? {
  pilot = try @day.pilots.get(index)
  if not @day.can_order(index) { return none }
  if not pilot.is_flying() {
    return if @day.queue.has(index) { :cancel } else { :tow }
  }

  if pilot.route.field() is not none { return :resume }
  if pilot.task.next() is none and not pilot.is_diverting() { none } else { :home }
}

pub fn take_shortcut(pilot: Int) {
  select(pilot)
  shortcut = shortcut_for(pilot) else return
  match shortcut {
    :tow | :resume => give(pilot, :fly_task)
    :cancel => change_plans(day => day.leave_queue(pilot))
    :home => give(pilot, :land_at(vale.home))
  }
}

pub action call_it_a_day() {
  skip if running

  aiming.cancel()
  detail = "Everyone turns for home now, without stopping to climb. Anyone who's too low lands out."
  if await dialog.confirm(
    "Call it a day?",
    detail: detail,
    accept: "Call them home",
    decline: "Keep flying",
  ) {
    change_plans(day => day.wind_up())
  }
}

// This lets a claim use `is_under_way`.
fn has_day_to_lose() -> Bool { @is_under_way }

pub action choose_day(number: Int) {
  skip if running

  show(none)
  if not has_day_to_lose()
      or await dialog.confirm(
        "Abandon this day?",
        detail: "It won't be scored, and you'll begin {briefings[number].title} at noon.",
        accept: "Abandon it",
        decline: "Keep flying",
      ) {
    begin_day(number)
  }
}

fn begin_day(number: Int) {
  (@day_number, @day, @day_as_ordered) = (number, briefings[number].begin(@terrain), none)
  (@pace, @part_tick, @selected) = (:paused, 0.0, 0)
  Window.scroll("day", 0, 0)
}

// Only the score of a finished day is saved.
task guard_the_day {
  run while @is_under_way

  await router.ask_before_leaving("Abandon the day that's under way?")
}

// Time stands still while an order is being aimed, so its preview is just what will happen. It
// also waits behind a dialog.
live is_held =
  aiming.aim is not none or @popup is not none or call_it_a_day.running or choose_day.running

task run_clock {
  run while @pace != :paused and not @is_held and not @is_evening

  var last_frame = await Window.next_frame()
  loop {
    now = await Window.next_frame()

    // A hidden tab gets no frames, so a long gap counts as a short one.
    @part_tick += min(now - last_frame, 500.0) / 1000.0 * @pace.ticks_a_second
    last_frame = now
    while @part_tick >= 1.0 {
      @part_tick -= 1.0
      if not @day.is_over() { @day.advance() }
    }
  }
}
