// Steps that the tests over the real map share.
import ../rules/clock { minutes, time_text }
import ../rules/day { Day }
import ../rules/forecast { after_queueing, try_out }
import ../rules/order { Order }
import ../rules/route { Stop }
import ../rules/space { Point, km, meter }
import ../rules/weather { Thermal }
import ../words { radio_call, label }
import ./season { Member, briefings }
import ./vale

// The pilots of First Saturday.
pub const ada = 0
pub const bram = 1
pub const cleo = 2

pub fn noon() -> Day { briefings[0].begin(vale.survey()) }

// The day at that time with nobody launched yet, and the member's place in its list.
pub fn day_at(title: Str, hour: Int, minute: Int, member: Member) -> (Day, Int) {
  briefing = briefings.first_where(found => found.title == title) else panic("no such day")
  pilot = briefing.entries.find_where(entry => entry.member == member) else panic("not flying")
  var day = briefing.begin(vale.survey())
  for _ in 0..minutes((hour - 12) * 60 + minute) { day.advance() }
  (day, pilot)
}

pub fn wait_until(edit day: Day, minute: Int) {
  while day.tick < minutes(minute) { day.advance() }
}

// The one cloud that's at a place, to the nearest 100 m each way.
pub fn cloud_at(day: Day, place: Point) -> Thermal {
  [cloud] = day.clouds().filter(found => found.place(day.tick).is_within(71, place))
    else panic("no cloud there")
  cloud
}

pub fn cloud(day: Day, east: F64, south: F64) -> Stop { :cloud(cloud_at(day, km(east, south))) }

// Gives the order, and returns the label that the page had for it.
pub fn give(edit day: Day, pilot: Int, order: Order) -> Text {
  shown = label(day.pilots[pilot], order, try_out(after_queueing(day, pilot), pilot, order))
  day.order(pilot, order)
  shown.text
}

pub fn height(day: Day, pilot: Int) -> Int { day.pilots[pilot].flight.fix.height / meter }

// Flies until the pilot has one stop fewer, and gives the time and their height as that tick began.
pub fn next_stop(edit day: Day, pilot: Int) -> (Text, Int) {
  count = day.pilots[pilot].route.stop_count()
  loop {
    before = (time_text(day.tick), height(day, pilot))
    day.advance()
    if day.pilots[pilot].route.stop_count() < count { return before }
  }
}

// All that the pilot has said by the time that they're down.
pub fn calls(edit day: Day, pilot: Int) -> List<Text> {
  while day.pilots[pilot].is_flying() or day.queue.has(pilot) { day.advance() }
  made = day.radio.filter(call => call.pilot == pilot)
  made.map(call => "{time_text(call.tick)} {radio_call(call.news)}")
}

pub fn with_ada_climbing() -> Day {
  var day = noon()
  day.order(ada, :fly_task)
  for _ in 0..minutes(6) { day.advance() }
  expect height(day, ada) == 1106 and day.pilots[ada].route.stops() == [cloud(day, 39.8, 32.4)]
  day
}
