import test_tabs { css, wait }
import ../playing { open_game, time_shown, with_ada_aloft }

with test_tabs

test "the clock waits while the rules are open" {
  set_time_limit(120s)
  tab = open_game()
  _ = with_ada_aloft(tab, 20)
  tab.click("Play")
  tab.click("How to play")
  wait(10s)
  tab.click("Close")
  expect time_shown(tab) == "12:10"
}

test "the rules explain routes" {
  set_time_limit(120s)
  tab = open_game()
  tab.click("How to play")
  expect tab.has_text(css(".rules"), "They fly up to 5 stops in order")
  expect tab.has_text(css(".rules"), "Undo takes back the last stop or field")
}

test "the rules say that a green field can be passed over" {
  set_time_limit(120s)
  tab = open_game()
  tab.click("How to play")
  expect tab.has_text(
    css(".rules"),
    "has to leave 30 m to spare all the way, so a field can be green and still be passed over.",
  )
}

test "the rules explain Hurry, and list its key" {
  set_time_limit(120s)
  tab = open_game()
  tab.click("How to play")
  expect tab.has_text(css(".rules"), "glides 6 m/s faster and sinks 0.5 m/s faster")
  tab.click("Keys")
  expect tab.has_text(css("dialog details"), "Hurry, or stop hurrying")
}

test "the rules say that only the last flight is scored" {
  set_time_limit(120s)
  tab = open_game()
  tab.click("How to play")
  expect tab.has_text(css(".rules"), "Only a pilot's last flight is scored.")
}
