import test_tabs { BrowserTab, css, wait }
import ../club/flying { cloud_at, noon }
import ../club/vale
import ../playing {
  card, handle, open_game, play_until, pull, label_shown, with_ada_aloft, with_ada_climbing,
  with_cleo_aloft,
}
import ../rules/day { Day }
import ../rules/space { Point, km }

with test_tabs

test "pilots queue for the one towplane, and can change their minds" {
  set_time_limit(120s)
  tab = open_game()
  expect card(tab, "cleo", ".task small") == "42 km"
  expect card(tab, "cleo", ".line small") == "Grunau Baby, glides 19 to 1"
  for name in ["Bram", "Cleo", "Ada"] { tab.click("{name}: Tow") }
  wait(2s)
  expect tab.texts(css(".doing")) == ["Number 2 for a tow", "On tow", "Number 1 for a tow"]
  expect tab.is_visible("Towing Bram")
  tab.click("Cleo: Cancel")
  expect tab.texts(css(".doing")) == ["Number 1 for a tow", "On tow", "Ready to launch"]
  wait(13s)
  expect tab.is_visible("Towing Ada")
}

test "the towplane's line follows it out and back" {
  set_time_limit(120s)
  tab = open_game()
  expect tab.texts(css(".tug span")) == ["Ready, until 17:00"]
  tab.click("Ada: Tow")
  for (time, line) in [
    ("12:02", "Towing Ada"),
    ("12:04", "Back in 2 min"),
    ("12:06", "Ready, until 17:00"),
  ] {
    play_until(tab, time)
    expect tab.texts(css(".tug span")) == [line]
  }
}

test "a pilot who's called home can be sent on again, or land and launch again" {
  set_time_limit(120s)
  tab = open_game()
  tab.click("Ada: Tow")
  wait(10s)
  tab.click("Ada: Home")
  wait(1s)
  expect card(tab, "ada", ".doing") == "Final glide to Lark Down"
  tab.click("Ada: Resume")
  wait(1s)
  expect card(tab, "ada", ".doing") == "Gliding to Abbey"
  tab.click("Ada: Home")
  tab.click("Fast")
  wait(6s)
  expect card(tab, "ada", ".doing") == "Ready to launch" and tab.is_visible("Ada: Tow")
}

test "a card warns of a diversion, which then comes when it said" {
  set_time_limit(120s)
  tab = open_game()
  var day = with_ada_aloft(tab, 50)
  start = day.tick
  while not day.pilots[0].is_diverting() { day.advance() }
  expect card(tab, "ada", ".margin") == "Diverts in {(day.tick - start).ceil_div(15)} min"
  tab.click("Play")
  wait(1s * ((day.tick - start) / 8 + 2))
  expect card(tab, "ada", ".doing") == "Diverting to Norbury Strip"
  expect card(tab, "ada", ".command") == ""
  tab.click("Fast")
  wait(5s)
  expect card(tab, "ada", ".doing") == "Landed at Norbury Strip"
}

test "the margin is what's left after the glide home and the reserve" {
  set_time_limit(120s)
  tab = open_game()
  day = with_ada_aloft(tab, 8)

  // Ada is at 876 m, and the airfield at 112. She's 19 ticks downwind of it, at 4.2 m a tick.
  expect (day.pilots[0].flight.fix.at.distance_to(vale.home.at) / (4.0 * 23.0)).ceil() == 19.0
  expect card(tab, "ada", ".margin") == "{876 - 112 - 80 - 150} m margin"
}

test "the margin on a card is for that pilot's own glider, whoever is selected" {
  set_time_limit(120s)
  tab = open_game()
  day = with_cleo_aloft(tab, 8)

  // Left to fly on, she'd soon divert, and her card would show that warning instead.
  tab.click("Cleo: Home")
  tab.click("Dev")

  // Cleo is 699 m above the airfield. At 18.4 m/s it's 92 ticks away, which cost 386.4 m.
  expect (day.pilots[3].flight.fix.at.distance_to(vale.home.at) / (4.0 * 18.4)).ceil() == 92.0
  expect card(tab, "cleo", ".margin") == "{699 - 387 - 150} m margin"
}

test "a card counts the stops up to five, Undo takes one off, and Home clears them" {
  set_time_limit(120s)
  tab = open_game()
  var day = with_ada_climbing(tab)
  expect tab.texts(css(".stops")) == ["1 stop", "No stops", "No stops"]
  for mark in [km(42.0, 27.0), km(48.0, 24.0), km(48.0, 36.0), km(36.0, 36.0)] {
    pull(tab, handle(day, 0), mark)
    tab.pointer_up()
    day.order(0, :add(:place(mark)))
  }

  expect card(tab, "ada", ".stops") == "5 stops"
  pull(tab, handle(day, 0), km(30.0, 30.0))
  expect label_shown(tab) == "The route is full"
  tab.pointer_up()
  expect card(tab, "ada", ".stops") == "5 stops"
  tab.click("Ada: Undo")
  expect card(tab, "ada", ".stops") == "4 stops" and tab.count(css(".idle")) == 0
  tab.click("Ada: Home")
  expect tab.texts(css(".idle")) == ["No stops"] and not tab.is_visible("Ada: Undo")
}

test "Cancel clears a route that was laid on the ground" {
  set_time_limit(120s)
  tab = open_game()
  for key in ["m", "up", "enter", "shift+r", "enter"] { tab.press(key) }
  expect card(tab, "ada", ".stops") == "2 stops"
  tab.click("Ada: Cancel")
  expect card(tab, "ada", ".stops") == "No stops"
}

fn is_hurrying(tab: BrowserTab, name: Str) -> Bool {
  tab.attribute("{name}: Hurry", "aria-pressed") == "true"
}

test "Hurry shows whether it's on, and the card follows it" {
  set_time_limit(120s)
  tab = open_game()
  day = with_ada_climbing(tab)
  expect tab.count(css(".hurry")) == 1 and not is_hurrying(tab, "Ada")
  tab.click("Bram")
  tab.click("Ada: Hurry")
  expect is_hurrying(tab, "Ada") and card(tab, "ada", ".stops") == "1 stop"
  expect card(tab, "ada", ".doing") == "Climbing at 2.2 m/s"
  pull(tab, handle(day, 0), km(45.0, 25.0))
  expect label_shown(tab) == "B: Pass here at 1,197 m"
  tab.pointer_up()
  play_until(tab, "12:12")
  expect card(tab, "ada", ":is(.doing, .height)") == "Hurrying to your mark, 1,389 m"
  tab.click("Ada: Hurry")
  expect card(tab, "ada", ".doing") == "Gliding to your mark" and not is_hurrying(tab, "Ada")
}

test "there's no Hurry button from a landing to the next release, and then it's off" {
  set_time_limit(120s)
  tab = open_game()
  _ = with_ada_climbing(tab)
  for button in ["Ada: Hurry", "Ada: Home"] { tab.click(button) }
  expect is_hurrying(tab, "Ada")
  tab.click("Fast")
  wait(1s)
  expect card(tab, "ada", ".doing") == "Final glide to Lark Down" and tab.count(css(".hurry")) == 0
  wait(4s)
  expect card(tab, "ada", ".doing") == "Ready to launch"
  tab.click("Ada: Tow")
  while card(tab, "ada", ".doing") is "Number 1 for a tow" | "On tow" {
    expect tab.count(css(".hurry")) == 0
    tab.press("h")
    wait(500ms)
  }

  expect tab.is_visible("Ada: Hurry") and not is_hurrying(tab, "Ada")
}

const long_acre = km(52.0, 29.0)
const otter_farm = km(41.0, 46.0)
const crows_nest = km(7.0, 9.0)

// Drags the + of the selected pilot, whose stops are as they are in `day`.
fn add(tab: BrowserTab, day: Day, pilot: Int, place: Point) {
  pull(tab, handle(day, pilot), place)
  tab.pointer_up()
}

fn plan(tab: BrowserTab, name: Str) -> Text { card(tab, name, ":is(.stops, .bound-for)") }

test "a card names a field that's added, and Undo takes that back and leaves the climb" {
  set_time_limit(120s)
  tab = open_game()
  add(tab, with_ada_climbing(tab), 0, long_acre)
  expect plan(tab, "ada") == "1 stop, Land at Long Acre"
  tab.click("Ada: Undo")
  expect plan(tab, "ada") == "1 stop"
  play_until(tab, "12:10")
  expect card(tab, "ada", ":is(.doing, .height)") == "Gliding to Abbey, 1,583 m"
  expect tab.texts(css("[role=log] p")) == ["12:09 Ada At cloudbase, pressing on."]
}

test "Undo takes back stops and fields, newest first" {
  set_time_limit(120s)
  tab = open_game()
  day = with_ada_climbing(tab)
  for place in [long_acre, otter_farm, km(39.9, 22.2)] { add(tab, day, 0, place) }
  expect plan(tab, "ada") == "2 stops, Land at Otter Farm"
  for left in ["1 stop, Land at Otter Farm", "1 stop, Land at Long Acre", "1 stop", "No stops"] {
    tab.click("Ada: Undo")
    expect plan(tab, "ada") == left
  }

  expect card(tab, "ada", ".doing") == "Gliding to Abbey"
}

test "Undo goes back to Home from a field that's added, but never takes Home back" {
  set_time_limit(120s)
  tab = open_game()
  day = with_ada_climbing(tab)
  tab.click("Ada: Home")
  for key in ["c", "enter"] { tab.press(key) }
  expect plan(tab, "ada") == "1 stop, Land at Lark Down"
  add(tab, day, 0, long_acre)
  expect plan(tab, "ada") == "1 stop, Land at Long Acre"
  for left in ["1 stop", "No stops", "No stops"] {
    tab.press("u")
    expect plan(tab, "ada") == "{left}, Land at Lark Down"
  }

  expect card(tab, "ada", ".doing") == "Gliding to Lark Down"
  play_until(tab, "12:12")
  expect tab.texts(css("[role=log] p"))[0] == "12:11 Ada Home. Put the kettle on."
  expect plan(tab, "ada") == "No stops"
}

test "a waiting pilot's card names their field, and Undo takes just that" {
  set_time_limit(120s)
  tab = open_game()
  var day = with_ada_aloft(tab, 2)
  pull(tab, km(41.9, 32.0), km(39.9, 41.6))
  tab.pointer_up()
  day.order(1, :go_to(:cloud(cloud_at(noon(), km(39.8, 41.7)))))
  add(tab, day, 1, long_acre)
  expect card(tab, "bram", ".doing") == "Number 1 for a tow"
  expect plan(tab, "bram") == "1 stop, Land at Long Acre"
  tab.click("Bram: Undo")
  expect card(tab, "bram", ".doing") == "Number 1 for a tow" and plan(tab, "bram") == "1 stop"
}

test "Undo takes back a field that was added before Hurry was pressed, and leaves Hurry on" {
  set_time_limit(120s)
  tab = open_game()
  add(tab, with_ada_climbing(tab), 0, long_acre)
  tab.click("Ada: Hurry")
  expect plan(tab, "ada") == "1 stop, Land at Long Acre"
  tab.click("Ada: Undo")
  expect plan(tab, "ada") == "1 stop" and is_hurrying(tab, "Ada")
}

test "a card names the field that a pilot was told through a diversion, until they're down" {
  set_time_limit(120s)
  tab = open_game()
  pull(tab, handle(with_ada_climbing(tab), 0), crows_nest)
  expect label_shown(tab) == "Too low: would divert to Miller's Meadow"
  tab.pointer_up()
  play_until(tab, "12:26")
  expect card(tab, "ada", ".doing") == "Diverting to Miller's Meadow"
  expect plan(tab, "ada") == "No stops, Land at Crow's Nest"
  play_until(tab, "12:31")
  expect card(tab, "ada", ".doing") == "Landed at Miller's Meadow"
  expect plan(tab, "ada") == "No stops" and card(tab, "ada", ".task small") == "78 km"
}
