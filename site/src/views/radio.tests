import test_tabs { css, wait }
import ../playing { open_game, with_ada_aloft }

with test_tabs

test "the newest call is at the top, with its time and its caller" {
  set_time_limit(120s)
  tab = open_game()
  expect tab.is_visible("The radio is quiet.")
  _ = with_ada_aloft(tab, 20)
  tab.click("Ada: Home")
  tab.click("Play")
  wait(1s)
  expect tab.texts(css("[role=log] p"))
    == ["12:10 Ada On final glide to Lark Down.", "12:09 Ada At cloudbase, pressing on."]
}
