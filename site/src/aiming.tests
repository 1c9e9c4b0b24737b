import math
import test_tabs { css, wait }
import ./club/flying { cloud_at }
import ./club/season { briefings }
import ./club/vale
import ./playing {
  air, card, handle, house_thermal, open_game, play_until, point_at, pull, time_shown, label_shown,
  with_ada_aloft, with_ada_climbing,
}
import ./rules/space { km }

with test_tabs

// Where Bram's tag is while he's parked on the first day.
const bram = km(41.9, 32.0)

test "dragging a parked pilot to a cloud launches them, and starts the clock" {
  set_time_limit(120s)
  tab = open_game()
  pull(tab, bram, house_thermal().place(0))

  // The tow ends at 832 m, the last 2.6 km cost about 130 m, and cloudbase is at 1,600.
  expect label_shown(tab) == "Climb 897 m at 2.3 m/s"
  tab.pointer_up()
  wait(1s)
  expect tab.texts(css(".doing")) == ["Ready to launch", "On tow", "Ready to launch"]
}

test "a click on a pilot only selects them, and a click on a cloud then sends them" {
  set_time_limit(120s)
  tab = open_game()
  pull(tab, bram, bram)
  tab.pointer_up()
  expect tab.attribute("Bram", "aria-pressed") == "true"
  expect card(tab, "bram", ".doing") == "Ready to launch"
  pull(tab, house_thermal().place(0), house_thermal().place(0))
  tab.pointer_up()
  expect card(tab, "bram", ".doing") == "Number 1 for a tow"
}

test "a drag gives no order if it's put back, leaves the map or is escaped" {
  set_time_limit(120s)
  tab = open_game()
  for end in [bram, km(93.0, 50.0)] {
    pull(tab, bram, house_thermal().place(0))
    point_at(tab, end)
    tab.pointer_up()
  }

  pull(tab, bram, house_thermal().place(0))
  tab.press("escape")
  point_at(tab, km(20.0, 20.0))
  tab.pointer_up()
  wait(3s)
  expect card(tab, "bram", ".doing") == "Ready to launch" and time_shown(tab) == "12:00"
}

test "a second finger doesn't end a drag, and a canceled touch gives no order" {
  set_time_limit(120s)
  tab = open_game()
  tab.finger_down(air, 558.0, 427.0)
  tab.finger_move(air, 5.0, 795.0)
  tab.finger_down(air, 558.0, 449.0, finger: 2)
  tab.finger_up(finger: 2)
  expect label_shown(tab) == "Too low: would divert to Cuckoo Farm"
  tab.cancel_touch()
  expect label_shown(tab) == "" and tab.count(css(".doing", text: "Ready to launch")) == 3
}

test "the clock stops during a drag, which says what each order would lead to" {
  set_time_limit(120s)
  tab = open_game()
  day = with_ada_aloft(tab, 22)
  ada = day.pilots[0].flight.fix
  tab.click("Play")
  pull(tab, ada.at, km(7.0, 9.0))
  wait(4s)
  expect time_shown(tab) == "12:11"
  expect label_shown(tab).starts_with("Too low: would divert to ")

  // Going west at 23 m/s, this takes 55 ticks and costs 231 m.
  point_at(tab, ada.at.moved(math.pi, 5000.0))
  expect label_shown(tab) == "Pass here at {(ada.height / 100 - 231).with_commas()} m"
  point_at(tab, km(26.0, 39.0))
  expect label_shown(tab) == "Land out at Cuckoo Farm"
  tab.pointer_up()
  wait(1s)
  expect card(tab, "ada", ".doing") == "Final glide to Cuckoo Farm"
}

test "the label for a pilot who's last in the queue says what comes of it, after the others' tows" {
  set_time_limit(120s)
  tab = open_game()
  var day = briefings[0].begin(vale.survey())
  tab.click("Ada: Tow")
  tab.click("Pause")
  tab.click("Cleo: Tow")
  for pilot in [0, 2] { day.order(pilot, :fly_task) }
  day.order(1, :go_to(:cloud(house_thermal())))
  var climbed = 0
  while day.pilots[1].route.has_stops() {
    before = day.pilots[1].flight
    day.advance()
    if before.is_soaring() {
      climbed += max(0, day.pilots[1].flight.fix.height - before.fix.height)
    }
  }

  // At the head of the queue, it's 897 m.
  expect 0 < climbed / 100 < 897
  pull(tab, bram, km(20.0, 20.0))
  point_at(tab, house_thermal().place(0))
  expect label_shown(tab) == "Climb {climbed / 100} m at 2.3 m/s"
  tab.press("escape")
  tab.pointer_up()
  for name in ["Ada", "Cleo"] { tab.click("{name}: Cancel") }
  pull(tab, bram, house_thermal().place(0))
  expect label_shown(tab) == "Climb 897 m at 2.3 m/s"
}

test "a glider that's flying over a parked pilot's tag is picked up before them" {
  set_time_limit(120s)
  tab = open_game()
  pull(tab, km(41.9, 30.35), km(60.0, 32.0))
  tab.pointer_up()

  // In 32 ticks, the tow has taken Ada 4.1 km east.
  wait(4100ms)
  tab.click("Pause")
  for (place, name) in [(km(43.5, 32.0), "Bram"), (km(42.1, 32.0), "Ada")] {
    pull(tab, place, place)
    tab.pointer_up()
    expect tab.attribute(name, "aria-pressed") == "true"
  }
}

test "dragging the + adds a stop, by mouse or by touch" {
  set_time_limit(120s)
  tab = open_game()
  var day = with_ada_climbing(tab)
  pull(tab, handle(day, 0), km(46.5, 9.5))
  expect label_shown(tab) == "B: Round the Abbey at 709 m"
  tab.pointer_up()
  expect card(tab, "ada", ".doing").starts_with("Climbing")
  day.order(0, :add(:turn(vale.abbey)))
  tab.finger_down(air, F64(handle(day, 0).x) / 75.0, F64(handle(day, 0).y) / 75.0)
  tab.finger_move(air, 316.0, 403.0)
  expect label_shown(tab) == "C: Too low: would divert to Norbury Strip"
  tab.finger_up()
  day.order(0, :add(:cloud(cloud_at(day, km(23.7, 30.2)))))
  pull(tab, handle(day, 0), km(50.0, 40.0))
  expect label_shown(tab).starts_with("D: ")
}

test "Shift makes an order an addition for as long as it's held" {
  set_time_limit(120s)
  tab = open_game()
  day = with_ada_climbing(tab)
  pull(tab, day.pilots[0].flight.fix.at, km(39.9, 22.2))
  for _ in 0..2 {
    tab.key_down("shift")
    expect label_shown(tab) == "B: Climb 403 m at 2.0 m/s"
    tab.key_up("shift")
    expect label_shown(tab) == "Climb 847 m at 2.0 m/s"
  }

  tab.key_down("shift")
  tab.pointer_up()
  expect card(tab, "ada", ".doing").starts_with("Climbing")
  pull(tab, km(27.5, 19.5), km(27.5, 19.5))
  expect label_shown(tab) == "C: No climb left by then"
}

test "a route can be laid on the ground, with a field to land at once it has a stop" {
  set_time_limit(120s)
  tab = open_game()
  var day = briefings[0].begin(vale.survey())
  tab.click("Cleo")
  pull(tab, handle(day, 2), km(41.0, 46.0))
  expect label_shown(tab) == "A: Tow this way"
  point_at(tab, km(39.8, 41.7))
  tab.pointer_up()
  day.order(2, :go_to(:cloud(cloud_at(day, km(39.8, 41.7)))))
  pull(tab, handle(day, 2), vale.viaduct.at)
  expect label_shown(tab) == "B: Round the Viaduct at 1,054 m"
  point_at(tab, km(41.0, 46.0))
  expect label_shown(tab) == "Land out at Otter Farm"
}

test "a waiting pilot who's dragged to a field without Shift is towed that way, and doesn't land" {
  set_time_limit(120s)
  tab = open_game()
  _ = with_ada_aloft(tab, 2)
  expect time_shown(tab) == "12:01"
  pull(tab, bram, km(39.9, 41.6))
  tab.pointer_up()
  pull(tab, bram, km(52.0, 29.0))
  expect label_shown(tab) == "Tow this way"
  tab.pointer_up()
  expect card(tab, "bram", ":is(.stops, .bound-for)") == "1 stop"
  play_until(tab, "12:11")
  expect card(tab, "bram", ".doing") == "Gliding to your mark"
}

test "Shift decides whether a field is one to land at, but only for a waiting pilot with a stop" {
  set_time_limit(120s)
  (has_stop, with_shift) = each((true, "Land out at Otter Farm"), (false, "A: Tow this way"))
  tab = open_game()
  if has_stop {
    pull(tab, bram, km(39.9, 41.6))
    tab.pointer_up()
  }

  pull(tab, bram, km(41.0, 46.0))
  expect label_shown(tab) == "Tow this way"
  tab.key_down("shift")
  expect label_shown(tab) == with_shift
}

test "a pilot's own turning point is a stop, unless a cloud's middle is nearer" {
  set_time_limit(120s)

  // The White Horse is at 11, 52, with a cloud at 11.9, 51.8. It's on Ada's task, and not Elsa's.
  (ada, elsa) = (km(41.9, 31.2), km(41.9, 29.5))
  (tag, name, to, doing) = each(
    (ada, "ada", km(11.3, 52.0), "Gliding to White Horse"),
    (ada, "ada", km(11.6, 51.9), "Gliding to a cloud"),
    (ada, "ada", km(9.4, 52.0), "Gliding to your mark"),
    (elsa, "elsa", km(9.6, 52.0), "Gliding to your mark"),
  )

  tab = open_game()
  tab.click("Days")
  tab.click("Stiff Westerly")
  pull(tab, tag, to)
  tab.pointer_up()
  tab.click("Fast")
  wait(3500ms)
  expect card(tab, name, ".doing") == doing
}
