import test_tabs { css, wait }
import ../playing { call_it_a_day, open_game, play_until, pull, time_shown }
import ../rules/space { km }

with test_tabs

test "the evening lists each result, each trace and the pilot to fetch" {
  set_time_limit(120s)
  tab = open_game()
  tab.click("Ada: Tow")
  tab.click("Fast")
  wait(22s)
  tab.click("Cleo: Tow")
  wait(1s)
  call_it_a_day(tab)
  expect tab.is_visible("Hitch up 1 trailer") and time_shown(tab) == "18:00"
  expect tab.texts(css("tbody :is(td, th)")) == [
    "Ada", "1 of 2 turns", "78 km", "45",
    "Bram", "Didn't fly", "74 km", "0",
    "Cleo", "0 of 1 turn", "42 km", "50",
  ]

  // A perfect day has three landings at home, five turns and 194 km.
  expect tab.texts(css("#score")) == ["95 of {3 * 50 + 5 * 25 + 194 * 2} points"]
  expect tab.texts(css("#to-fetch li")) == ["Ada from Norbury Strip, 17 km north"]

  // Ada leaves cloudbase at 12:09, and at 1.05 m/s she takes 22 minutes to come down.
  expect tab.texts(css("figcaption"))
    == ["Ada 12:00 to 12:31, up to 1,600 m", "Cleo 12:35 to 12:42, up to 832 m"]

  expect tab.count(css("figure:first-child .turn")) == 1 and tab.count(css(".turn")) == 1

  // The trace is 76 units high for 2,000 m, and she climbed to cloudbase.
  points = tab.attribute(css("figure:first-child .flown"), "points") else ""
  expect points.starts_with("0.0,71.7 ") and points.contains(",15.2 ")
  ground = tab.attribute(css("figure:first-child .ground"), "points") else ""
  expect ground.words().list()[1] == "0.0,71.7"

  // The Abbey's zone is 21 km from her climb, so she's there at 12:23, and a minute is 6 units.
  turn = tab.attribute(css(".turn circle"), "cx")?.to_float() else 0.0
  expect 23.0 * 6.0 <= turn < 24.0 * 6.0
  expect tab.texts(css("figure li")) == ["1. Abbey at 12:23"]
}

test "a second launch gives up the points of the first flight" {
  set_time_limit(120s)
  (is_launched_again, turns, points) =
    each((false, "1 of 2 turns", "75"), (true, "0 of 2 turns", "50"))

  tab = open_game()
  tab.click("Bram")
  pull(tab, km(39.8, 41.7), km(39.8, 41.7))
  tab.pointer_up()
  play_until(tab, "12:21")
  expect tab.texts(css("[role=log] p"))[0] == "12:20 Bram Round the Viaduct!"
  tab.click("Bram: Home")
  play_until(tab, "12:50")
  expect tab.texts(css("[role=log] p"))[0] == "12:35 Bram Home. Put the kettle on."
  if is_launched_again { tab.click("Bram: Tow") }
  play_until(tab, "12:51")
  call_it_a_day(tab)
  expect tab.texts(css("tbody :is(td, th)"))[4..8] == ["Bram", turns, "74 km", points]
}

test "nothing is said only to a pointer that hovers, by day or in the evening" {
  set_time_limit(120s)
  tab = open_game()
  hover_text = css("body title, body [title]")
  tab.click("Ada: Tow")
  tab.click("Fast")
  wait(17s)
  expect tab.count(hover_text) == 0
  call_it_a_day(tab)
  expect tab.count(css(".turn")) == 1 and tab.count(hover_text) == 0
}

test "the day goes on if the player thinks better of ending it, and waits while they think" {
  set_time_limit(120s)
  tab = open_game()
  tab.click("Ada: Tow")
  tab.click("Call it a day")
  wait(5s)
  expect time_shown(tab) == "12:00"
  tab.click("Keep flying")
  wait(3s)
  expect time_shown(tab) == "12:01" and tab.is_visible("Towing Ada")
}

test "a day with no flying has an evening too, and can be flown again" {
  set_time_limit(120s)
  tab = open_game()
  call_it_a_day(tab)
  expect tab.is_visible("A day in the clubhouse") and tab.count(css("figure")) == 0
  expect tab.is_visible("Nobody. The trailers can stay in the shed.")
  tab.click("Fly it again")
  expect time_shown(tab) == "12:00" and tab.is_visible("Ada: Tow")
}
