import test_tabs { css }
import ../playing { open_game, pull, with_ada_aloft }
import ../rules/space { km }

with test_tabs

fn heights_ahead(tab: test_tabs.BrowserTab) -> List<F64> {
  points = tab.attribute(css("#outlook .ahead"), "points") else ""
  points.words()
    .list()
    .filter_map(point => point.cut(',').1?.to_float())
    .map(y => (76.0 - y) / 76.0 * 2000.0)
}

test "the side view shows a climb to cloudbase, or else the order that's being aimed" {
  set_time_limit(120s)
  tab = open_game()
  expect tab.count(css("#outlook")) == 0
  day = with_ada_aloft(tab, 8)
  expect heights_ahead(tab)[0].is_near(876.0, 3.0)
  expect heights_ahead(tab).max()?.round() == 1600.0
  pull(tab, day.pilots[0].flight.fix.at, km(7.0, 9.0))
  expect heights_ahead(tab).max() == heights_ahead(tab)[0]
}
