import test_tabs { css, wait }
import ./playing { call_it_a_day, open_game }

with test_tabs

test "the busiest day fits a phone, and so does its evening" {
  set_time_limit(120s)
  tab = open_game()
  tab.resize(360, 740)
  tab.click("Days")
  tab.click("The Club Cup")
  tab.click("Dev: Tow")
  wait(3s)
  expect not tab.overflows_horizontally(css("html"))
  call_it_a_day(tab)
  expect not tab.overflows_horizontally(css("html"))
}

test "pressing things at random breaks nothing" {
  set_time_limit(120s)
  open_game().run_random_steps(60)
}
