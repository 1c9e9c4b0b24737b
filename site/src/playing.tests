// Steps that the page tests share.
import test_tabs { BrowserTab, TestColor, css, open_blank_tab, wait }
import ./club/season { briefings }
import ./club/vale
import ./paint/aircraft
import ./paint/routes
import ./rules/day { Day }
import ./rules/order { Order }
import ./rules/space { Point, km }
import ./rules/weather { Thermal }

pub const air = css("#air")
pub const labels = css("#labels")

// At this size the map is 1,200 pixels wide, so a pixel is one unit of the sheet, or 75 m.
pub fn open_game() -> BrowserTab {
  tab = open_blank_tab()
  tab.resize(1600, 884)
  tab.set_frame_rate(2)
  tab.visit("/")
  tab
}

pub fn color_at(tab: BrowserTab, at: Point, canvas: Str = air) -> TestColor {
  tab.color_at(canvas, F64(at.x) / 75.0, F64(at.y) / 75.0)
}

pub fn time_shown(tab: BrowserTab) -> Text { tab.texts(css("[role=timer]"))[0] }

// The thermal that's nearest to home at noon on the first day, of those that last 20 minutes more.
pub fn house_thermal() -> Thermal {
  thermals = briefings[0].weather.thermals(vale.corner)
  lasting = thermals.filter(thermal => thermal.is_rising(-10) and thermal.is_rising(300))
  lasting.min_by(thermal => thermal.place(0).distance_to(vale.home.at)) else panic("no thermals")
}

// The text of one part of a pilot's card.
pub fn card(tab: BrowserTab, name: Str, part: Str) -> Text {
  tab.texts(css("#pilot-{name} {part}")).join(", ")
}

// Launches Ada, and pauses some seconds later. It returns the same day, played without the page.
pub fn with_ada_aloft(tab: BrowserTab, seconds: Int) -> Day {
  tab.click("Ada: Tow")
  fly_for(tab, 0, 0, :fly_task, seconds)
}

// The same for Cleo, who's the last of the four pilots on the second day. Her glider is the
// slowest, and sinks faster than the first pilot's, so nobody else's figures would pass for hers.
// She's aimed at a cloud that's too far for her, which takes her well away from home.
pub fn with_cleo_aloft(tab: BrowserTab, seconds: Int) -> Day {
  tab.click("Days")
  tab.click("Over the Edge")
  tab.click("Cleo")
  thermals = briefings[1].weather.thermals(vale.corner)
  far = thermals.first_where(
    found => found.is_rising(0) and found.place(0).is_within(71, far_cloud)
  ) else panic("no cloud there")
  pull(tab, far_cloud, far_cloud)
  tab.pointer_up()
  fly_for(tab, 1, 3, :go_to(:cloud(far)), seconds)
}

const far_cloud = km(25.6, 28.9)

// The order is the one that has just been given on the page.
fn fly_for(tab: BrowserTab, day_number: Int, pilot: Int, order: Order, seconds: Int) -> Day {
  member = briefings[day_number].entries[pilot].member
  wait(1s * seconds + 100ms)
  tab.click("Pause")
  var day = briefings[day_number].begin(vale.survey())
  day.order(pilot, order)
  for _ in 0..8 * seconds { day.advance() }
  expect card(tab, member.name, ".height")
    == "{(day.pilots[pilot].flight.fix.height / 100).with_commas()} m"
  day
}

pub fn point_at(tab: BrowserTab, at: Point) {
  tab.point_at(air, F64(at.x) / 75.0, F64(at.y) / 75.0)
}

// Presses at one place on the map and moves to another, without letting go.
pub fn pull(tab: BrowserTab, from: Point, to: Point) {
  point_at(tab, from)
  tab.pointer_down()
  point_at(tab, to)
}

// Where the "+" is, when that pilot is selected.
pub fn handle(day: Day, pilot: Int) -> Point {
  found = routes.handle(day, pilot, aircraft.markers(day, 0.0, 1.0), 1.0) else panic("no handle")
  found.spot.point()
}

// Runs the clock to a time, and pauses. It stops on that minute's first tick if the time is a
// multiple of two minutes ahead.
pub fn play_until(tab: BrowserTab, time: Str) {
  tab.set_frame_rate(4)
  tab.click("Fast")
  while time_shown(tab) != time { wait(250ms) }
  tab.click("Pause")
  tab.set_frame_rate(2)
}

// Ada at 12:06 on the first day, climbing through 1,106 m with the clock paused.
pub fn with_ada_climbing(tab: BrowserTab) -> Day {
  tab.click("Ada: Tow")
  play_until(tab, "12:06")
  expect card(tab, "ada", ".height") == "1,106 m"
  var day = briefings[0].begin(vale.survey())
  day.order(0, :fly_task)
  for _ in 0..90 { day.advance() }
  day
}

pub fn label_shown(tab: BrowserTab) -> Text { tab.texts(css("#order-label")).join("") }

pub fn call_it_a_day(tab: BrowserTab) {
  tab.click("Call it a day")
  tab.click("Call them home")
}
