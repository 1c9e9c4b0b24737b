import test_tabs { BrowserTab, TestColor, css, wait }
import ../club/vale { abbey, castle, viaduct, windmill }
import ../playing {
  air, card, color_at, handle, house_thermal, labels, open_game, pull, with_ada_aloft,
  with_ada_climbing, with_cleo_aloft,
}
import ../rules/glide { Wing, plan }
import ../rules/reach
import ../rules/space { Point, km }

with test_tabs

test "the lake is blue, the vale is green and the hills are brown" {
  set_time_limit(120s)
  tab = open_game()
  lake = color_at(tab, km(83.0, 36.0), canvas: css("#ground"))
  vale = color_at(tab, km(33.0, 28.0), canvas: css("#ground"))
  hill = color_at(tab, km(62.0, 20.0), canvas: css("#ground"))
  expect lake.b > lake.g and vale.g > vale.r and hill.r > hill.g
}

test "a cloud is white over its thermal, and gray once that has died" {
  set_time_limit(120s)
  tab = open_game()
  thermal = house_thermal()
  expect color_at(tab, thermal.place(0)) == TestColor { r: 255, g: 255, b: 255, a: 255 }
  tab.click("Fast")
  wait(1s * (thermal.ends / 24 + 3))
  gray = color_at(tab, thermal.place(thermal.ends + 40))
  expect 120 < gray.r < 190 and gray.a > 60
}

test "the shade begins where the glider would meet the ground" {
  set_time_limit(120s)
  tab = open_game()
  day = with_ada_aloft(tab, 8)
  ada = day.pilots[0].flight.fix

  // The Olympia flies at 25 m/s and sinks at 1.05, and the wind blows east at 2 and north at 1.
  for (degrees, ground_speed) in [(90.0, 23.9), (180.0, 23.0), (300.0, 26.8)] {
    roughly = ada.at.moved(degrees.to_radians(), 17_000.0)
    meters = F64(ada.height - day.world.terrain.height_at(roughly)) / 105.0 * ground_speed
    expect color_at(tab, ada.at.moved(degrees.to_radians(), meters - 600.0)).a == 0
    expect color_at(tab, ada.at.moved(degrees.to_radians(), meters + 600.0)).a == 51
  }
}

test "a field is green only if the selected pilot can reach it" {
  set_time_limit(120s)
  tab = open_game()
  _ = with_ada_aloft(tab, 8)
  (cuckoo_farm, crows_nest) = (km(26.0, 39.0), km(7.0, 9.0))
  expect color_at(tab, cuckoo_farm).r < 150 and color_at(tab, crows_nest).r > 240
  tab.click("Bram")
  expect color_at(tab, cuckoo_farm).r > 240
}

fn is_red(color: TestColor) -> Bool { color.r > 190 and color.g < 90 }

test "a pilot who isn't selected still has their own outline" {
  set_time_limit(120s)
  tab = open_game()
  day = with_ada_aloft(tab, 8)
  tab.click("Bram")
  ada = day.pilots[0].flight
  due_west = reach.corner_on(day.world.value, ada.wing, ada.fix, 180 * reach.degree).at
  expect is_red(color_at(tab, due_west))
}

fn is_purple(color: TestColor) -> Bool { color.b > 150 and color.r > 100 and color.g < 90 }

test "an outline comes from its own glider's speed and sink rate, selected or not" {
  set_time_limit(120s)
  tab = open_game()
  day = with_cleo_aloft(tab, 8)
  cleo = day.pilots[3].flight.fix

  // The Grunau Baby flies at 20 m/s and sinks at 1.05, and the wind blows west at 2 and south at 3.
  // Sinking at 1.00, as the first pilot does, would take her more than 500 m further.
  for (degrees, ground_speed) in [(180.0, 21.8), (315.0, 16.5)] {
    roughly = cleo.at.moved(degrees.to_radians(), 650.0 * ground_speed)
    meters = F64(cleo.height - day.world.terrain.height_at(roughly)) / 105.0 * ground_speed
    expect color_at(tab, cleo.at.moved(degrees.to_radians(), meters - 350.0)).a == 0
    expect color_at(tab, cleo.at.moved(degrees.to_radians(), meters + 350.0)).a == 51
  }

  tab.click("Dev")
  wing = Wing { airspeed: 20, sink_rate: 105 }
  for degrees in [0, 180] {
    corner = reach.corner_on(day.world.value, wing, cleo, degrees * reach.degree)
    expect is_purple(color_at(tab, corner.at))
  }
}

test "a field isn't green just because a better glider could reach it" {
  set_time_limit(120s)
  tab = open_game()
  day = with_cleo_aloft(tab, 8)
  (cuckoo_farm, otter_farm) = (km(26.0, 39.0), km(41.0, 46.0))
  in_devs_glider =
    plan(day.world.wind, day.pilots[0].flight.wing, day.pilots[3].flight.fix, otter_farm)
  expect in_devs_glider.spare_height(day.world.value) is not none
  expect color_at(tab, cuckoo_farm).r < 150 and color_at(tab, otter_farm).r > 240
}

fn has_red_cross(tab: BrowserTab, at: Point) -> Bool {
  [45.0, 135.0, 225.0, 315.0].all(degrees => {
    is_red(color_at(tab, at.moved(degrees.to_radians(), 400.0)))
  })
}

test "a cross marks the place where the pilot will divert" {
  set_time_limit(120s)
  tab = open_game()
  var day = with_ada_aloft(tab, 46)
  while not day.pilots[0].is_diverting() { day.advance() }
  expect has_red_cross(tab, day.pilots[0].flight.fix.at)
}

test "the cross that a warning speaks of is drawn, even if it's beyond the pilot's mark" {
  set_time_limit(120s)
  tab = open_game()
  var day = with_ada_aloft(tab, 50)
  mark = day.pilots[0].flight.fix.at.moved(90.0.to_radians(), 1200.0)
  pull(tab, day.pilots[0].flight.fix.at, mark)
  tab.pointer_up()
  expect card(tab, "ada", ".doing") == "Gliding to your mark"
  expect tab.has_text(css(".tip"), "Ada will have to divert at the cross.")
  day.order(0, :go_to(:place(mark)))
  while not day.pilots[0].is_diverting() { day.advance() }
  expect has_red_cross(tab, day.pilots[0].flight.fix.at)
}

test "the evening map has the day's turning points, and no others" {
  set_time_limit(120s)
  tab = open_game()
  playing.call_it_a_day(tab)
  wait(1s)
  meters_a_pixel = 90_000.0 / tab.bounding_box(air).width
  for (point, is_drawn) in [(abbey, true), (windmill, true), (viaduct, true), (castle, false)] {
    color = tab.color_at(air, F64(point.at.x) / meters_a_pixel, F64(point.at.y) / meters_a_pixel)

    // The evening light covers less than half of the ground's color, and a zone covers more.
    expect (color.a > 128) == is_drawn
  }
}

test "each stop has its letter, and the + is beside the last" {
  set_time_limit(120s)
  tab = open_game()
  var day = with_ada_climbing(tab)
  for mark in [km(45.0, 24.0), km(54.0, 36.0)] {
    old_handle = handle(day, 0)
    expect is_red(color_at(tab, old_handle, canvas: labels))
    pull(tab, old_handle, mark)
    tab.pointer_up()
    day.order(0, :add(:place(mark)))
    expect not is_red(color_at(tab, old_handle, canvas: labels))
      and handle(day, 0).is_within(3000, mark)
  }

  for badge in routes.letters(day, 0, 1.0) {
    expect is_red(color_at(tab, badge.spot.shifted(-6.5, 0.0).point(), canvas: labels))
  }
}

test "the cross is drawn at once, wherever on the selected pilot's route the diversion comes" {
  set_time_limit(120s)
  tab = open_game()
  _ = with_ada_climbing(tab)
  for key in ["shift+r", "r", "enter"] { tab.press(key) }
  cross = km(39.9, 15.9)
  expect not has_red_cross(tab, cross)
  tab.key_down("shift")
  pull(tab, km(23.7, 30.2), km(23.7, 30.2))
  tab.pointer_up()
  tab.key_up("shift")
  expect card(tab, "ada", ".stops") == "3 stops" and has_red_cross(tab, cross)
  tab.click("Play")
  wait(2s)
  expect has_red_cross(tab, cross)
  tab.click("Ada: Undo")
  expect not has_red_cross(tab, cross)
}

test "the outline shrinks as soon as Hurry is pressed, even in a climb with the clock paused" {
  set_time_limit(120s)
  tab = open_game()
  day = with_ada_climbing(tab)
  ada = day.pilots[0].flight.fix

  // Going up the vale, she makes 26.8 m/s for a sink of 1.05, or 32.8 for 1.55.
  for (ground_speed, sink_rate) in [(32.8, 155.0), (26.8, 105.0)] {
    tab.press("h")
    wait(1s)
    roughly = ada.at.moved(300.0.to_radians(), 97_000.0 / sink_rate * ground_speed)
    meters = F64(ada.height - day.world.terrain.height_at(roughly)) / sink_rate * ground_speed
    expect color_at(tab, ada.at.moved(300.0.to_radians(), meters - 600.0)).a == 0
    expect color_at(tab, ada.at.moved(300.0.to_radians(), meters + 600.0)).a == 51
  }
}

test "a letter and a + that are where the tip is are drawn over it, and the + can be dragged" {
  set_time_limit(120s)
  tab = open_game()
  var day = with_ada_climbing(tab)
  mark = km(63.0, 3.0)
  pull(tab, handle(day, 0), mark)
  tab.pointer_up()
  day.order(0, :add(:place(mark)))
  wait(1s)
  (map, tip) = (tab.bounding_box(air), tab.bounding_box(css(".tip")))
  for at in [routes.letters(day, 0, 1.0)[1].spot.shifted(-6.5, 0.0).point(), handle(day, 0)] {
    (x, y) = (map.x + F64(at.x) / 75.0, map.y + F64(at.y) / 75.0)
    expect tip.x < x < tip.x + tip.width and tip.y < y < tip.y + tip.height
    expect is_red(color_at(tab, at, canvas: labels))
  }

  pull(tab, handle(day, 0), km(60.0, 20.0))
  tab.pointer_up()
  expect card(tab, "ada", ".stops") == "3 stops"
}
