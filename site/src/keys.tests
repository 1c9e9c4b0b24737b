import test_tabs { wait }
import ./playing { card, open_game, time_shown, verdict_shown, with_ada_aloft }

with test_tabs

test "a pilot can be launched from the keyboard" {
  set_time_limit(120s)
  tab = open_game()
  for key in ["3", "6", "t"] { tab.press(key) }
  wait(1s)
  expect card(tab, "cleo", ".doing") == "On tow"
}

test "Enter gives the order that's aimed, and doesn't press the button that has the focus" {
  set_time_limit(120s)
  tab = open_game()
  _ = with_ada_aloft(tab, 22)
  tab.focus("Ada: Home")
  for key in ["c", "c", "c", "x"] { tab.press(key) }
  expect verdict_shown(tab).starts_with("Climb ")
  for key in ["enter", "p"] { tab.press(key) }
  wait(1s)
  expect card(tab, "ada", ".doing") == "Gliding to a cloud"
  tab.press("enter")
  expect tab.is_visible("Ada: Resume")
}

test "an order that's left half given is dropped by any other control" {
  set_time_limit(120s)
  tab = open_game()
  tab.click("Ada: Tow")
  for control in ["Bram", "Play", "Cleo: Tow"] {
    tab.press("c")
    expect verdict_shown(tab) != ""
    tab.click(control)
    expect verdict_shown(tab) == ""
  }

  wait(3s)
  expect time_shown(tab) == "12:01"
}

test "a pilot can be steered to open country from the keyboard" {
  set_time_limit(120s)
  tab = open_game()
  ada = with_ada_aloft(tab, 22).pilots[0].flight.fix
  for key in ["m", "left", "left", "left", "left", "left"] { tab.press(key) }

  // Going west at 23 m/s, 5 km takes 55 ticks and costs 231 m.
  expect verdict_shown(tab) == "Pass here at {(ada.height / 100 - 231).with_commas()} m"
  tab.press("enter")
  expect card(tab, "ada", ".doing") == "Gliding to your mark"
}
