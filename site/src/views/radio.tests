import test_tabs { css, wait }
import ../playing { card, open_game, time_shown, with_ada_aloft }

with test_tabs

test "the newest call is at the top, with its time and its caller" {
  set_time_limit(120s)
  tab = open_game()
  expect tab.is_visible("The radio is quiet.")
  _ = with_ada_aloft(tab, 20)
  tab.click("Ada: Home")
  tab.click("Play")
  wait(1s)
  expect tab.texts(css("[role=log] p"))
    == ["12:10 Ada On final glide to Lark Down.", "12:09 Ada At cloudbase, pressing on."]
}

test "a pilot whom no cloud serves says so as the tow begins" {
  set_time_limit(120s)
  tab = open_game()
  tab.click("Fast")

  // At this pace a second is 24 ticks, and it's 2,385 to 14:39.
  wait(99s)
  tab.click("Play")
  while time_shown(tab) != "14:39" { wait(500ms) }
  tab.click("Ada: Tow")
  wait(1s)
  expect card(tab, "ada", ".doing") == "On tow"
  expect tab.texts(css("[role=log] p")) == ["14:39 Ada No cloud in reach yet."]
}
