import test_tabs { css }
import ../club/season { briefings }
import ../club/vale
import ../playing { air, open_game, with_ada_aloft, with_ada_climbing }

with test_tabs

test "the tips follow the first flight" {
  set_time_limit(120s)
  tab = open_game()
  expect tab.has_text(css(".tip"), "Drag a pilot from Lark Down")
  _ = with_ada_aloft(tab, 20)
  expect tab.has_text(css(".tip"), "Ada is sinking.")
}

test "a tip teaches routes until a stop has been added" {
  set_time_limit(120s)
  tab = open_game()
  _ = with_ada_climbing(tab)
  expect tab.has_text(css(".tip"), "Select Ada, and drag the + to add the next stop")
  for key in ["shift+c", "enter"] { tab.press(key) }
  expect tab.has_text(css(".tip"), "Queue the next pilot")
}

test "no day's tip hides a field or a turning point, or their names" {
  set_time_limit(120s)
  tab = open_game()
  for briefing in briefings {
    tab.click("Days")
    tab.click(briefing.title)
    turns = briefing.entries.flat_map(entry => entry.points).map(point => point.at)
    for (width, height) in [(1920, 1080), (1366, 700), (1280, 570), (1000, 700), (390, 800)] {
      tab.resize(width, height)
      (map, tip) = (tab.bounding_box(air), tab.bounding_box(css(".tip")))
      km = map.width / 90.0
      for at in vale.fields.map(field => field.at) + turns {
        (x, y) = (map.x + F64(at.x) / 1000.0 * km, map.y + F64(at.y) / 1000.0 * km)
        expect x + 4.0 * km < tip.x or y + 2.5 * km < tip.y or y - km > tip.y + tip.height
      }
    }
  }
}
