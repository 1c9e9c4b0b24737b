import test_tabs { css }
import ../playing { handle, open_game, pull, with_ada_aloft, with_ada_climbing }
import ../rules/space { km }

with test_tabs

fn heights_ahead(tab: test_tabs.BrowserTab) -> List<F64> {
  points = tab.attribute(css("#chart .ahead"), "points") else ""
  points.words()
    .list()
    .filter_map(point => point.cut(',').1?.to_float())
    .map(y => (76.0 - y) / 76.0 * 2000.0)
}

test "the chart shows a climb to cloudbase, or else the order that's being aimed" {
  set_time_limit(120s)
  tab = open_game()
  expect tab.count(css("#chart")) == 0
  day = with_ada_aloft(tab, 8)
  expect heights_ahead(tab)[0].is_near(876.0, 3.0)
  expect heights_ahead(tab).max()?.round() == 1600.0
  pull(tab, day.pilots[0].flight.fix.at, km(7.0, 9.0))
  expect heights_ahead(tab).max() == heights_ahead(tab)[0]
}

test "the chart follows the whole route, and has room for all of it" {
  set_time_limit(120s)
  tab = open_game()
  var day = with_ada_climbing(tab)
  pull(tab, handle(day, 0), km(23.7, 30.2))
  tab.pointer_up()
  for key in ["shift+r", "enter"] { tab.press(key) }

  // She's at the Windmill at 12:30 with 1,314 m, and the last point is a tick after that.
  expect heights_ahead(tab).last() is some(last) and last.is_near(1310.0, 3.0)
  points = tab.attribute(css("#chart .ahead"), "points") else ""
  expect points.words().list().last()?.cut(',').0.to_float() is some(x) and 340.0 < x < 360.0
  tab.click("Ada: Undo")
  expect heights_ahead(tab).last() is some(last) and last.is_near(1596.0, 3.0)
}

test "the chart shows a route that's laid on the ground, until it's canceled" {
  set_time_limit(120s)
  tab = open_game()
  tab.click("Cleo")
  pull(tab, km(39.8, 41.7), km(39.8, 41.7))
  tab.pointer_up()
  expect heights_ahead(tab).max()?.round() == 1600.0
  tab.click("Cleo: Cancel")
  expect tab.count(css("#chart")) == 0
}

test "the chart allows for Hurry, on a route that was laid before it was pressed" {
  set_time_limit(120s)
  tab = open_game()
  day = with_ada_climbing(tab)
  pull(tab, handle(day, 0), km(45.0, 25.0))
  tab.pointer_up()

  // The last point is a tick after she passes the mark.
  for meters in [1197.0 - 6.2, 1264.0 - 4.2] {
    tab.press("h")
    expect heights_ahead(tab).last() is some(last) and last.is_near(meters, 3.0)
  }
}
