import test_tabs { BrowserTab, css, wait }
import ./playing { call_it_a_day, card, open_game, label_shown }

with test_tabs

// Takes the first of the three nearest clouds that offers a good climb.
fn look_for_lift(tab: BrowserTab) {
  for _ in 0..3 {
    tab.press("c")
    label = label_shown(tab).replace(",", "")
    if label.words().list() is ["Climb", meters, ..] and (meters.to_int() else 0) > 600 {
      tab.press("enter")
      return
    }
  }

  tab.press("escape")
}

test "a task can be completed by going on what the page says" {
  set_time_limit(240s)
  tab = open_game()
  tab.click("Cleo: Tow")
  tab.click("Fast")
  for _ in 0..30 {
    wait(2s)
    doing = card(tab, "cleo", ".doing")
    if doing == "Home, task complete" { break }
    if doing is "Gliding to Viaduct" | "Gliding to Lark Down" { look_for_lift(tab) }
  }

  expect card(tab, "cleo", ".done") == "✓ Viaduct" and card(tab, "cleo", ".command") == ""
  call_it_a_day(tab)
  expect tab.is_visible("Everyone home by sunset")
  expect tab.texts(css("tbody :is(td, th)"))[8..]
    == ["Cleo", "Completed", "42 km", "{50 + 25 + 84}"]
}

test "the busiest day fits a phone, and so does its evening" {
  set_time_limit(120s)
  tab = open_game()
  tab.resize(360, 740)
  tab.click("Days")
  tab.click("The Club Cup")
  tab.click("Dev: Tow")
  wait(3s)
  expect not tab.overflows_horizontally(css("html"))
  call_it_a_day(tab)
  expect not tab.overflows_horizontally(css("html"))
}

test "pressing things at random breaks nothing" {
  set_time_limit(120s)
  open_game().run_random_steps(60)
}
