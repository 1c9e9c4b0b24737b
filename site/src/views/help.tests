import test_tabs { css, wait }
import ../playing { open_game, time_shown, with_ada_aloft, with_ada_climbing }

with test_tabs

test "the tips follow the first flight, and the clock waits while the rules are open" {
  set_time_limit(120s)
  tab = open_game()
  expect tab.has_text(css(".tip"), "Drag a pilot from Lark Down")
  _ = with_ada_aloft(tab, 20)
  expect tab.has_text(css(".tip"), "Ada is sinking.")
  tab.click("Play")
  tab.click("How to play")
  wait(10s)
  tab.click("Close")
  expect time_shown(tab) == "12:10"
}

test "the rules say that a green field can be passed over" {
  set_time_limit(120s)
  tab = open_game()
  tab.click("How to play")
  expect tab.has_text(
    css(".rules"),
    "has to leave 30 m to spare all the way, so a field can be green and still be passed over.",
  )
}

test "a tip teaches routes until a stop has been added, and so do the rules" {
  set_time_limit(120s)
  tab = open_game()
  _ = with_ada_climbing(tab)
  expect tab.has_text(css(".tip"), "Select Ada, and drag the + to add the next stop")
  for key in ["shift+c", "enter"] { tab.press(key) }
  expect tab.has_text(css(".tip"), "Queue the next pilot")
  tab.click("How to play")
  expect tab.has_text(css(".rules"), "They fly up to 5 stops in order")
  expect tab.has_text(css(".rules"), "Undo takes off the last stop")
}
