import test_tabs { BrowserTab, wait }
import ./playing {
  card, handle, open_game, pull, time_shown, label_shown, with_ada_aloft, with_ada_climbing,
}
import ./club/vale
import ./rules/day { Day }
import ./rules/forecast { try_out }
import ./rules/order { Order }
import ./rules/route { Stop }
import ./rules/space { Point, km }
import ./words

with test_tabs

test "a pilot can be launched from the keyboard" {
  set_time_limit(120s)
  tab = open_game()
  for key in ["3", "6", "t"] { tab.press(key) }
  wait(1s)
  expect card(tab, "cleo", ".doing") == "On tow"
}

test "Enter gives the order that's aimed, and doesn't press the button that has the focus" {
  set_time_limit(120s)
  tab = open_game()
  _ = with_ada_aloft(tab, 22)
  tab.focus("Ada: Home")
  for key in ["c", "c", "c", "x"] { tab.press(key) }
  expect label_shown(tab).starts_with("Climb ")
  for key in ["enter", "p"] { tab.press(key) }
  wait(1s)
  expect card(tab, "ada", ".doing") == "Gliding to a cloud"
  tab.press("enter")
  expect tab.is_visible("Ada: Resume")
}

test "an order that's left half given is dropped by any other control" {
  set_time_limit(120s)
  tab = open_game()
  tab.click("Ada: Tow")
  for control in ["Bram", "Play", "Cleo: Tow"] {
    tab.press("c")
    expect label_shown(tab) != ""
    tab.click(control)
    expect label_shown(tab) == ""
  }

  wait(3s)
  expect time_shown(tab) == "12:01"
}

test "a pilot can be steered to open country from the keyboard" {
  set_time_limit(120s)
  tab = open_game()
  ada = with_ada_aloft(tab, 22).pilots[0].flight.fix
  for key in ["m", "left", "left", "left", "left", "left"] { tab.press(key) }

  // Going west at 23 m/s, 5 km takes 55 ticks and costs 231 m.
  expect label_shown(tab) == "Pass here at {(ada.height / 100 - 231).with_commas()} m"
  tab.press("enter")
  expect card(tab, "ada", ".doing") == "Gliding to your mark"
}

test "the keys can send a tow to a mark, but can't land a pilot who's on the ground" {
  set_time_limit(120s)
  tab = open_game()
  for key in ["l", "up"] { tab.press(key) }
  expect label_shown(tab) == ""
  for key in ["m", "up"] { tab.press(key) }
  expect label_shown(tab) == "Tow this way"
}

// This match has no `else`, so a new kind of order has to be given keys.
fn keys_for(order: Order, day: Day, here: Point) -> List<Text> {
  route_end = day.pilots[0].route.stops().last()?.at(day.tick) else here
  match order {
    :fly_task => if day.pilots[0].route.field() is none { ["t", "t"] } else { ["t"] }
    :go_to(stop) => keys_to(stop, day, here)
    :land_at(field) => presses_to("l", here, field.at, vale.fields.map(other => other.at))
    :add(stop) => with_shift(keys_for(:go_to(stop), day, route_end))
    :land_after(field) => with_shift(keys_for(:land_at(field), day, route_end))
  }
}

fn keys_to(stop: Stop, day: Day, here: Point) -> List<Text> {
  match stop {
    :cloud(thermal) => {
      rising = day.clouds().filter(other => other.is_rising(day.tick))
      presses_to("c", here, thermal.place(day.tick), rising.map(other => other.place(day.tick)))
    }
    :turn(point) =>
      presses_to("r", here, point.at, day.pilots[0].turns_left().map(other => other.at))
    :place(place) => {
      (east, south) = ((place.x - here.x) / 1000, (place.y - here.y) / 1000)
      var keys: List<Text> = ["m"]
      keys.grow_by(east.abs(), if east > 0 { "right" } else { "left" })
      keys.grow_by(south.abs(), if south > 0 { "down" } else { "up" })
      keys
    }
  }
}

// Shift is only held for the first key.
fn with_shift(take keys: List<Text>) -> List<Text> {
  keys[0] = "shift+{keys[0]}"
  keys
}

fn presses_to(key: Text, here: Point, wanted: Point, places: [Point]) -> List<Text> {
  List.filled(places.count(place => here.distance_to(place) <= here.distance_to(wanted)), key)
}

test "the keys can give every kind of order" {
  set_time_limit(120s)
  tab = open_game()
  var day = with_ada_aloft(tab, 22)
  here = day.pilots[0].flight.fix.at
  cloud = day.clouds().first_where(thermal => thermal.is_rising(day.tick)) else panic("no clouds")
  for order in [
    Order.go_to(:cloud(cloud)),
    Order.go_to(:place(Point { x: here.x + 4000, y: here.y - 7000 })),
    Order.go_to(:place(Point { x: here.x - 6000, y: here.y + 5000 })),
    Order.go_to(:turn(vale.windmill)),
    Order.add(:place(Point { x: vale.windmill.at.x + 2000, y: vale.windmill.at.y - 1000 })),
    Order.add(:turn(vale.abbey)),
    Order.land_after(vale.fields[2]),
    Order.add(:cloud(cloud)),
    Order.go_to(:turn(vale.abbey)),
    Order.land_at(vale.home),
    Order.go_to(:place(Point { x: here.x + 1000, y: here.y })),
    Order.fly_task,
    Order.land_at(vale.fields[2]),
    Order.land_at(vale.home),
  ] {
    for key in keys_for(order, day, here) { tab.press(key) }
    if order != :fly_task {
      expect label_shown(tab) == words.label(day.pilots[0], order, try_out(day, 0, order)).text
      tab.press("enter")
    }

    day.order(0, order)
    expect card(tab, "ada", ".doing") == words.status(day, 0)
    expect card(tab, "ada", ".stops")
      .starts_with("{day.pilots[0].route.stop_count()}".replace("0", "No"))
  }
}

test "Shift and Enter add the order that's aimed, and U takes it off again" {
  set_time_limit(120s)
  tab = open_game()
  _ = with_ada_climbing(tab)
  for key in ["r", "r", "e", "r"] { tab.press(key) }
  expect label_shown(tab).starts_with("Too low")
  tab.key_down("shift")
  expect label_shown(tab) == "B: Round the Abbey at 709 m"
  tab.press("enter")
  tab.key_up("shift")
  expect card(tab, "ada", ".stops") == "2 stops"
  tab.press("u")
  expect card(tab, "ada", ".stops") == "1 stop" and card(tab, "ada", ".doing").starts_with("Climb")
}

test "the keys can lay a route on the ground, with a field after it" {
  set_time_limit(120s)
  tab = open_game()
  for key in ["m", "up", "enter", "l"] { tab.press(key) }
  expect label_shown(tab) == ""
  tab.press("shift+l")
  expect label_shown(tab) == "Land at home"
}

test "H hurries the selected pilot, and does nothing at all for one who's on the ground" {
  set_time_limit(120s)
  tab = open_game()
  for key in ["m", "h"] { tab.press(key) }
  expect label_shown(tab) == "Tow this way"
  tab.press("escape")
  expect tab.attribute("Pause", "aria-pressed") == "true"
  day = with_ada_climbing(tab)
  for (keys, meters) in [("2 h 1", "1,264"), ("h", "1,197"), ("h", "1,264")] {
    for key in keys.words() { tab.press(key) }
    pull(tab, handle(day, 0), km(45.0, 25.0))
    expect label_shown(tab) == "B: Pass here at {meters} m"
    tab.press("escape")
    tab.pointer_up()
  }
}

fn hold(tab: BrowserTab, key: Str, repeats: Int) {
  tab.key_down(key)
  for _ in 0..repeats { tab.key_repeat(key) }
  tab.key_up(key)
}

test "a held H, U, T or P counts once, and a held C goes on stepping" {
  set_time_limit(120s)
  tab = open_game()
  _ = with_ada_climbing(tab)
  for (repeats, is_on) in [(1, "true"), (3, "false")] {
    hold(tab, "h", repeats)
    expect tab.attribute("Ada: Hurry", "aria-pressed") == is_on
  }

  for _ in 0..4 {
    for key in ["shift+m", "up", "enter"] { tab.press(key) }
  }

  hold(tab, "u", 6)
  expect card(tab, "ada", ".stops") == "4 stops"
  tab.key_down("c")
  nearest = label_shown(tab)
  tab.key_repeat("c")
  tab.key_up("c")
  expect nearest != "" and label_shown(tab) != "" and label_shown(tab) != nearest
  for key in ["escape", "2"] { tab.press(key) }
  hold(tab, "t", 1)
  expect card(tab, "bram", ".doing") == "Number 1 for a tow"
  hold(tab, "p", 1)
  wait(2100ms)
  expect time_shown(tab) == "12:07"
}

// Two tabs are played alike, except that one holds each key through a repeat.
test "any key that's held counts once, apart from the arrows and those that step through places" {
  set_time_limit(240s)
  stepping = "c x r e l k up down left right".words().list()
  (held, pressed) = (open_game(), open_game())
  for tab in [held, pressed] {
    _ = with_ada_climbing(tab)
    for key in "shift+c enter shift+m enter".words() { tab.press(key) }
    tab.focus("Ada: Hurry")
  }

  // In this order, each key has something to do twice. The last few do nothing today.
  for key in "u h c c x r e l l k m up left down right enter space t 2 f p ? escape".words().list()
      + "a b d g i j n o q s v w y z".words().list() {
    hold(held, key, 1)
    for _ in 0..if stepping.has(key) { 2 } else { 1 } { pressed.press(key) }
    expect (key, held.screen()) == (key, pressed.screen())
  }
}

test "a held Enter presses one button, even if that opens a dialog or an order was aimed" {
  set_time_limit(120s)
  tab = open_game()
  _ = with_ada_climbing(tab)
  tab.focus("Days")
  tab.press("c")
  hold(tab, "enter", 1)
  expect not tab.is_visible("The season")
  for shown in ["The season", "Abandon this day?"] {
    hold(tab, "enter", 1)
    expect tab.is_visible(shown)
  }
}
