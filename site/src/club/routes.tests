// Routes over the real map, each on a fresh First Saturday with no orders but those given.
import ../rules/clock { time_text }
import ../rules/forecast { try_out }
import ../rules/order { Order }
import ../rules/report
import ../rules/route { Stop }
import ../rules/space { km }
import ./flying {
  ada, bram, calls, cleo, cloud, cloud_at, give, height, next_stop, noon, with_ada_climbing,
}
import ./vale { abbey, viaduct, windmill }

test "Cleo flies her whole task on a route that's laid at noon, and lands out without its end" {
  var day = noon()
  day.order(cleo, :go_to(:cloud(cloud_at(day, km(39.8, 41.7)))))
  expect give(edit day, cleo, :add(:turn(viaduct))) == "B: Round the Viaduct at 1,054 m"
  expect give(edit day, cleo, :add(cloud(day, 35.1, 52.7))).starts_with("C: Climb 999 m at ")
  var undone = copy day
  for time in ["12:13", "12:21", "12:37"] { expect next_stop(edit day, cleo).0 == time }

  // She leaves the second cloud at 12:37:56, and a call has the time at which its tick ends.
  expect calls(edit day, cleo) == [
    "12:13 At cloudbase, pressing on.",
    "12:21 Round the Viaduct!",
    "12:38 At cloudbase, pressing on.",
    "12:38 On final glide to Lark Down.",
    "12:55 Home. Put the kettle on.",
  ]

  expect day.pilots[cleo].has_completed() and report.points(day, cleo) == 159
  undone.undo(cleo)
  expect calls(edit undone, cleo).has("12:29 No margin! Diverting to Otter Farm.")
}

test "Ada finishes her climb before a cloud that's added, but leaves at once if she's dragged" {
  var added = with_ada_climbing()
  var dragged = copy added
  next = cloud_at(added, km(39.9, 22.2))
  expect give(edit added, ada, :add(:cloud(next))) == "B: Climb 403 m at 2.0 m/s"
  expect next_stop(edit added, ada) == ("12:09", 1600)
  expect next_stop(edit added, ada) == ("12:19", 1579)
  expect calls(edit added, ada)[..2]
    == ["12:09 At cloudbase, pressing on.", "12:19 That thermal has died."]
  expect give(edit dragged, ada, :go_to(:cloud(next))) == "Climb 847 m at 2.0 m/s"
  dragged.advance()
  expect height(dragged, ada) < 1106 and next_stop(edit dragged, ada) == ("12:19", 1529)
}

test "a later cloud of Ada's dies, and the one after it takes its place" {
  var day = with_ada_climbing()
  last = cloud(day, 23.7, 30.2)
  expect give(edit day, ada, :add(cloud(day, 27.5, 19.5))) == "B: No climb left by then"
  expect give(edit day, ada, :add(last)).starts_with("C: Climb 684 m at ")
  expect next_stop(edit day, ada).0 == "12:07" and day.pilots[ada].route.stops()[1..] == [last]
  expect next_stop(edit day, ada) == ("12:09", 1600) and day.pilots[ada].route.stops() == [last]
  expect calls(edit day, ada)[..2]
    == ["12:09 At cloudbase, pressing on.", "12:26 At cloudbase, pressing on."]
}

test "Ada goes to the Windmill before the Abbey, and it doesn't count" {
  var day = with_ada_climbing()
  day.order(ada, :add(cloud(day, 23.7, 30.2)))
  expect give(edit day, ada, :add(:turn(windmill))) == "C: Won't count before the Abbey"
  for _ in 0..2 { _ = next_stop(edit day, ada) }
  expect next_stop(edit day, ada) == ("12:30", 1314)
  expect day.pilots[ada].target(day.tick) == abbey.at and day.pilots[ada].task.rounded.is_empty()
  expect day.radio.map(call => call.news) == [:topped_out, :topped_out]
}

test "Ada rounds the Abbey, and diverts on the way to the cloud after it" {
  var day = with_ada_climbing()
  expect give(edit day, ada, :add(:turn(abbey))) == "B: Round the Abbey at 709 m"
  order = Order.add(cloud(day, 23.7, 30.2))
  expect try_out(day, ada, order) is some(ahead) and ahead.end().at.is_within(71, km(39.9, 15.9))
  expect give(edit day, ada, order) == "C: Too low: would divert to Norbury Strip"
  while not day.pilots[ada].is_diverting() { day.advance() }
  expect day.pilots[ada].route.stops().is_empty()
  expect calls(edit day, ada)[1..3]
    == ["12:23 Round the Abbey!", "12:29 No margin! Diverting to Norbury Strip."]
}

test "Ada lands at Norbury Strip after her mark, whichever was added first" {
  var day = with_ada_climbing()
  var swapped = copy day
  (strip, mark) = (Order.land_after(vale.fields[2]), Order.add(:place(km(45.0, 25.0))))
  expect give(edit day, ada, strip) == "Land out at Norbury Strip"
  expect give(edit day, ada, mark) == "B: Pass here at 1,264 m"
  expect next_stop(edit day, ada) == ("12:09", 1600) and next_stop(edit day, ada) == ("12:15", 1264)
  expect calls(edit day, ada).last() == "12:25 Down safe at Norbury Strip."
  for order in [mark, strip] { swapped.order(ada, order) }
  expect calls(edit swapped, ada) == calls(edit day, ada) and swapped.traces == day.traces
}

test "Ada's route is full with four marks, and Undo and Home each shorten it" {
  var day = with_ada_climbing()
  for (east, south) in [(42.0, 30.0), (44.0, 32.0), (42.0, 34.0), (40.0, 34.0)] {
    day.order(ada, :add(:place(km(east, south))))
  }

  var undone = copy day, called = copy day
  expect give(edit day, ada, :add(:place(km(38.0, 34.0)))) == "The route is full"
  expect day.pilots[ada].route.stop_count() == 5
    and day.pilots[ada].route.stops() == undone.pilots[ada].route.stops()
  for time in ["12:09", "12:11", "12:13", "12:15", "12:16"] {
    expect next_stop(edit day, ada).0 == time
  }

  undone.undo(ada)
  while undone.pilots[ada].target(undone.tick) != abbey.at { undone.advance() }
  expect time_text(undone.tick) == "12:15"
  called.order(ada, :land_at(vale.home))
  called.advance()
  expect called.pilots[ada].route.stops().is_empty() and height(called, ada) < 1106
}

test "Cleo's first cloud dies while she waits, and her mark follows Tow's choice" {
  var day = noon()
  for pilot in [ada, bram] { day.order(pilot, :fly_task) }
  (first, mark) = (cloud_at(day, km(26.8, 19.8)), Stop.place(km(48.0, 42.0)))
  day.order(cleo, :go_to(:cloud(first)))
  expect give(edit day, cleo, :add(mark)) == "B: Pass here at 1,322 m"
  while day.tug != :towing(cleo) { day.advance() }
  expect time_text(first.ends) == "12:07" and time_text(day.tick) == "12:13"
  expect day.pilots[cleo].route.stops() == [cloud(day, 41.4, 40.9), mark]
  expect next_stop(edit day, cleo) == ("12:26", 1600)
  expect next_stop(edit day, cleo) == ("12:30", 1322)
}

test "a later cloud of Cleo's is struck off on the tick that it dies, while she's still waiting" {
  var day = noon()
  for pilot in [ada, bram] { day.order(pilot, :fly_task) }
  first = cloud_at(day, km(39.8, 41.7))
  day.order(cleo, :go_to(:cloud(first)))
  day.order(cleo, :add(cloud(day, 26.8, 19.8)))
  while day.tick < 106 { day.advance() }
  expect day.queue.has(cleo) and day.pilots[cleo].route.stop_count() == 2
  day.advance()
  expect day.queue.has(cleo) and day.pilots[cleo].route.stops() == [:cloud(first)]
  expect not day.radio.any(call => call.pilot == cleo)
}
