import test_tabs { BrowserTab, css, wait }
import ./club/flying { cleo, cloud, noon }
import ./club/vale { viaduct }
import ./playing { call_it_a_day, card, handle, label_shown, open_game, play_until, pull }
import ./rules/route { Stop }
import ./rules/space { km }

with test_tabs

test "a first flight goes as README.md tells it, however soon Pause is pressed" {
  set_time_limit(120s)
  seconds = each(0, 4)
  tab = open_game()
  var day = noon()
  (first, last) = (cloud(day, 39.8, 41.7), cloud(day, 35.1, 52.7))
  pull(tab, km(41.9, 33.6), first.at(0))
  expect label_shown(tab) == "Climb 914 m at 2.3 m/s"
  tab.pointer_up()
  wait(1s * seconds + 100ms)
  tab.click("Pause")
  day.order(cleo, :go_to(first))
  for _ in 0..8 * seconds { day.advance() }
  for (stop, label) in [
    (Stop.turn(viaduct), "B: Round the Viaduct at 1,054 m"),
    (last, "C: Climb 999 m at 1.9 m/s"),
  ] {
    pull(tab, handle(day, cleo), stop.at(day.tick))
    expect label_shown(tab) == label
    tab.pointer_up()
    day.order(cleo, :add(stop))
  }

  play_until(tab, "12:56")
  expect tab.texts(css("[role=log] p")).reversed() == [
    "12:13 Cleo At cloudbase, pressing on.",
    "12:21 Cleo Round the Viaduct!",
    "12:38 Cleo At cloudbase, pressing on.",
    "12:38 Cleo On final glide to Lark Down.",
    "12:55 Cleo Home. Put the kettle on.",
  ]

  expect card(tab, "cleo", ".doing") == "Home, task complete"
  call_it_a_day(tab)
  expect tab.texts(css("tbody :is(td, th)"))[8..] == ["Cleo", "Completed", "42 km", "159"]
}

// Takes the first of the three nearest clouds that offers a good climb.
fn look_for_lift(tab: BrowserTab) {
  for _ in 0..3 {
    tab.press("c")
    label = label_shown(tab).replace(",", "")
    if label.words().list() is ["Climb", meters, ..] and (meters.to_int() else 0) > 600 {
      tab.press("enter")
      return
    }
  }

  tab.press("escape")
}

test "a task can be completed by going on what the page says" {
  set_time_limit(240s)
  tab = open_game()
  tab.click("Cleo: Tow")
  tab.click("Fast")
  for _ in 0..30 {
    wait(2s)
    doing = card(tab, "cleo", ".doing")
    if doing == "Home, task complete" { break }
    if doing is "Gliding to Viaduct" | "Gliding to Lark Down" { look_for_lift(tab) }
  }

  expect card(tab, "cleo", ".done") == "✓ Viaduct" and card(tab, "cleo", ".command") == ""
  call_it_a_day(tab)
  expect tab.is_visible("Everyone home by sunset")
  expect tab.texts(css("tbody :is(td, th)"))[8..]
    == ["Cleo", "Completed", "42 km", "{50 + 25 + 84}"]
}

test "the busiest day fits a phone, and so does its evening" {
  set_time_limit(120s)
  tab = open_game()
  tab.resize(360, 740)
  tab.click("Days")
  tab.click("The Club Cup")
  tab.click("Dev: Tow")
  wait(3s)
  expect not tab.overflows_horizontally(css("html"))
  call_it_a_day(tab)
  expect not tab.overflows_horizontally(css("html"))
}

test "pressing things at random breaks nothing" {
  set_time_limit(120s)
  open_game().run_random_steps(60)
}
