import test_tabs { css, wait }
import ../playing { call_it_a_day, open_game, time_shown }

with test_tabs

test "a day's best score outlasts a worse one, and a reload" {
  set_time_limit(120s)
  tab = open_game()
  tab.click("Ada: Tow")
  wait(1s)
  call_it_a_day(tab)
  tab.click("Fly it again")
  call_it_a_day(tab)
  expect tab.texts(css("#score strong")) == ["0"] and tab.is_visible("Your best is 50.")
  tab.click("Next: Over the Edge")
  expect tab.texts(css(".name")) == ["Dev", "Ada", "Bram", "Cleo"]
  tab.reload()
  tab.click("Days")
  expect tab.texts(css(".day small"))[..2] == ["3 pilots, best 50", "4 pilots"]
}

test "a busy day can be abandoned for one with fewer pilots" {
  set_time_limit(120s)
  tab = open_game()
  tab.click("Days")
  tab.click("The Club Cup")
  tab.click("Finn: Tow")
  wait(3s)
  tab.click("Days")
  wait(5s)
  expect time_shown(tab) == "12:01"
  expect tab.is_visible("Choosing a day abandons the one that's under way.")
  tab.click("First Saturday")
  wait(3s)
  expect tab.count(css(".doing", text: "Ready to launch")) == 3 and time_shown(tab) == "12:00"
}
