import test_tabs { BrowserTab, css, wait }
import ../club/season { briefings }
import ../club/vale
import ../playing { call_it_a_day, card, open_game, time_shown }
import ../words

with test_tabs

test "a day's best score outlasts a worse one, and a reload" {
  set_time_limit(120s)
  tab = open_game()
  tab.click("Ada: Tow")
  wait(1s)
  call_it_a_day(tab)
  tab.click("Fly it again")
  call_it_a_day(tab)
  expect tab.texts(css("#score strong")) == ["0"] and tab.is_visible("Your best is 50.")
  tab.click("Next: Over the Edge")
  expect tab.texts(css(".name")) == ["Dev", "Ada", "Bram", "Cleo"]
  tab.reload()
  tab.click("Days")
  expect tab.texts(css(".day small"))[..2] == ["3 pilots, best 50", "4 pilots"]
}

test "a busy day can be abandoned for one with fewer pilots" {
  set_time_limit(120s)
  tab = open_game()
  tab.click("Days")
  tab.click("The Club Cup")
  tab.click("Finn: Tow")
  wait(3s)
  tab.click("Days")
  wait(5s)
  expect time_shown(tab) == "12:01"
  expect tab.is_visible("Choosing a day abandons the one that's under way.")
  for button in ["First Saturday", "Abandon it"] { tab.click(button) }
  wait(3s)
  expect tab.count(css(".doing", text: "Ready to launch")) == 3 and time_shown(tab) == "12:00"
}

fn day_shown(tab: BrowserTab) -> Text { tab.texts(css("hgroup p"))[0] }

// The Club Cup at 12:04, with Ada launched, the clock running and the focus on Days.
fn with_cup_under_way() -> BrowserTab {
  tab = open_game()
  for button in ["Days", "The Club Cup"] { tab.click(button) }
  tab.press("t")
  wait(8100ms)
  expect time_shown(tab) == "12:04" and tab.is_focused("Days")
  tab
}

test "Space and Enter keep the day that's under way, however often they're pressed" {
  set_time_limit(120s)
  tab = with_cup_under_way()
  for key in ["space", "enter"] {
    for _ in 0..6 { tab.press(key) }
  }

  expect day_shown(tab) == "Day 5: The Club Cup" and tab.is_focused("Days")
  wait(4s)
  var day = briefings[4].begin(vale.survey())
  day.order(0, :fly_task)
  for _ in 0..96 { day.advance() }
  expect card(tab, "ada", ".height") == words.meters(day.pilots[0].flight.fix.height)
}

test "choosing a day while one is under way asks first, and the clock waits for the answer" {
  set_time_limit(120s)
  tab = with_cup_under_way()
  for button in ["Days", "First Saturday"] { tab.click(button) }
  wait(10s)
  expect tab.is_focused("Keep flying") and time_shown(tab) == "12:04"
  tab.click("Keep flying")
  wait(2s)
  expect day_shown(tab) == "Day 5: The Club Cup" and time_shown(tab) == "12:05"
  for button in ["Days", "First Saturday", "Abandon it"] { tab.click(button) }
  wait(3s)
  expect day_shown(tab) == "Day 1: First Saturday" and time_shown(tab) == "12:00"
}

test "Escape at the question keeps the day, closes both dialogs and lets the clock run on" {
  set_time_limit(120s)
  tab = open_game()
  tab.click("Ada: Tow")
  wait(8100ms)
  for button in ["Days", "The Club Cup"] { tab.click(button) }
  expect tab.is_visible("Abandon this day?") and time_shown(tab) == "12:04"
  tab.press("escape")
  wait(2s)
  expect tab.count(css("dialog[open]")) == 0
  expect day_shown(tab) == "Day 1: First Saturday" and time_shown(tab) == "12:05"
}
