import test_tabs { css, wait }
import ./playing { open_game, time_shown }

with test_tabs

test "the clock waits at noon, and then runs at the chosen pace" {
  set_time_limit(120s)
  tab = open_game()
  expect tab.texts(css("header dd")) == ["8 km/h from the southwest", "1,600 m"]
  wait(5s)
  expect time_shown(tab) == "12:00"
  tab.click("Play")
  wait(9s)
  expect time_shown(tab) == "12:04"
  tab.click("Fast")
  wait(5s)
  expect time_shown(tab) == "12:12"
  tab.click("Pause")
  wait(5s)
  expect time_shown(tab) == "12:12"
}

test "the day doesn't run on in a hidden tab" {
  set_time_limit(120s)
  tab = open_game()
  tab.click("Play")
  wait(1s)
  tab.hide()
  wait(10m)
  tab.show()
  wait(2s)
  expect time_shown(tab) == "12:01"
}

test "the browser asks before a day that's under way is lost, but not at noon or in the evening" {
  set_time_limit(120s)
  tab = open_game()
  tab.click("Bram")
  tab.reload()
  expect tab.browser_messages().is_empty()
  tab.click("Ada: Tow")
  wait(1s)
  tab.reload()
  expect tab.browser_messages() == ["Leave site?"]
  tab.click("Ada: Tow")
  wait(1s)
  playing.call_it_a_day(tab)
  tab.reload()
  expect tab.browser_messages() == ["Leave site?"]
}

test "a route can be laid at noon with the clock paused" {
  set_time_limit(120s)
  tab = open_game()
  for key in ["shift+c", "enter"] { tab.press(key) }
  expect tab.attribute("Play", "aria-pressed") == "true"
  for key in ["p", "shift+r", "enter"] { tab.press(key) }
  expect tab.attribute("Pause", "aria-pressed") == "true" and tab.is_visible("2 stops")
}
