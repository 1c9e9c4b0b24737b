import test_tabs { css, wait }
import ../playing { card, open_game }

with test_tabs

test "pilots queue for the one towplane, and can change their minds" {
  tab = open_game()
  expect card(tab, "cleo", ".task small") == "42 km"
  expect card(tab, "cleo", ".line small") == "Grunau Baby, glides 19 to 1"
  for name in ["Bram", "Cleo", "Ada"] { tab.click("{name}: Tow") }
  wait(2s)
  expect tab.texts(css(".doing")) == ["Number 2 for a tow", "On tow", "Number 1 for a tow"]
  expect tab.is_visible("Towing Bram")
  tab.click("Cleo: Cancel")
  expect tab.texts(css(".doing")) == ["Number 1 for a tow", "On tow", "Ready to launch"]
  wait(13s)
  expect tab.is_visible("Towing Ada")
}

test "a pilot who's called home can be sent on again, or land and launch again" {
  tab = open_game()
  tab.click("Ada: Tow")
  wait(10s)
  tab.click("Ada: Home")
  wait(1s)
  expect card(tab, "ada", ".doing") == "Final glide to Lark Down"
  tab.click("Ada: Resume")
  wait(1s)
  expect card(tab, "ada", ".doing") == "Gliding to Abbey"
  tab.click("Ada: Home")
  tab.click("Fast")
  wait(6s)
  expect card(tab, "ada", ".doing") == "Ready to launch" and tab.is_visible("Ada: Tow")
}
