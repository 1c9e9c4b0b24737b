// Where things are on the screen, and whether a finger can get to them.
import test_tabs { BoundingBox, BrowserTab, css, open_blank_tab, wait }
import ./club/season { briefings }
import ./playing { air, card, open_game, play_until, time_shown }
import ./rules/space { Point, km }

with test_tabs

data Screen { tab: BrowserTab, width: F64, height: F64 }

fn open_touch_screen(width: Int, height: Int) -> Screen {
  tab = open_blank_tab()
  tab.add_touch_screen()
  tab.resize(width, height)
  tab.set_frame_rate(2)
  tab.visit("/")
  Screen { tab, width: F64(width), height: F64(height) }
}

fn Screen.shows(self, target: Str) -> Bool {
  box = @tab.bounding_box(target)
  0.0 <= box.x and box.x + box.width <= @width and 0.0 <= box.y and box.y + box.height <= @height
}

fn Screen.shows_map_and_clock(self) -> Bool {
  @shows(air) and @shows(css("[role=timer]")) and @shows("Pause")
}

// A finger lands on whatever is at that point of the screen, where `tap` would scroll to its
// target.
fn Screen.touch(self, x: F64, y: F64) {
  page = @tab.bounding_box(css(".page"))
  @tab.finger_down(css(".page"), x - page.x, y - page.y)
}

fn Screen.tap_middle(self, box: BoundingBox) {
  @touch(box.x + box.width / 2.0, box.y + box.height / 2.0)
  @tab.finger_up()
}

// It begins low on the right, where the cards' buttons are.
fn Screen.swipe_up(self) {
  (x, y, page) = (@width - 40.0, @height - 30.0, @tab.bounding_box(css(".page")))
  @touch(x, y)
  @tab.finger_move(css(".page"), x - page.x, y - page.y - 120.0)
  @tab.finger_up()
}

// Swipes until the target is in view, and says whether it came.
fn Screen.swipe_to(self, target: Str) -> Bool {
  for _ in 0..12 {
    if @shows(target) { return true }
    @swipe_up()
  }

  false
}

fn Screen.drag_on_map(self, from: Point, to: Point) {
  scale = @tab.bounding_box(air).width / 90_000.0
  @tab.finger_down(air, F64(from.x) * scale, F64(from.y) * scale)
  @tab.finger_move(air, F64(to.x) * scale, F64(to.y) * scale)
  @tab.finger_up()
}

test "a phone on its side can launch a pilot by a drag, and get to all six cards by swiping" {
  set_time_limit(120s)
  (width, height) = each((844, 390), (667, 375), (932, 430))
  screen = open_touch_screen(width, height)
  tab = screen.tab
  expect screen.shows_map_and_clock()
  screen.drag_on_map(km(47.0, 28.5), km(39.9, 41.6))
  wait(1s)
  expect card(tab, "ada", ":is(.doing, .stops)") == "On tow, 1 stop"
  playing.call_it_a_day(tab)
  for button in ["Days", "The Club Cup"] { tab.tap(button) }
  for towed, entry in briefings[4].entries {
    tow = "{entry.member.title}: Tow"
    expect screen.swipe_to(tow) and screen.shows_map_and_clock()
    expect tab.count(css(".doing", text: "Ready to launch")) == 6 - towed
    screen.tap_middle(tab.bounding_box(tow))
  }

  screen.tap_middle(tab.bounding_box("Pause"))
  expect tab.attribute("Pause", "aria-pressed") == "true" and time_shown(tab) == "12:00"
  expect card(tab, "finn", ":is(.command, .stops)") == "Cancel, No stops"
  screen.tap_middle(tab.bounding_box("Call it a day"))
  expect screen.shows("Call them home") and screen.shows("Keep flying")
}

// These are on both sides of each size at which the layout changes.
const widths = [320, 390, 568, 600, 601, 667, 740, 844, 900, 901, 932, 1024, 1150, 1151, 1366]
const heights = [320, 340, 375, 430, 500, 501, 568, 700, 844, 1180]

test "at any size the map, the clock, Pause and the menu are in view together" {
  set_time_limit(240s)
  tab = open_touch_screen(390, 844).tab
  for button in ["Days", "The Club Cup"] { tab.tap(button) }
  var misfits = List<(Int, Int)>()
  for width in widths {
    // No screen is under 568 both ways.
    for height in heights.filter(height => max(width, height) >= 568) {
      tab.resize(width, height)
      screen = Screen { tab, width: F64(width), height: F64(height) }
      fits = screen.shows_map_and_clock() and screen.shows(css(".menu"))
      if not fits or tab.overflows_horizontally(css("html")) { misfits.push((width, height)) }
    }
  }

  expect misfits == []
}

test "swipes get to the last card and to the end of the evening, and give no order" {
  set_time_limit(240s)
  (width, height) = each((568, 320), (740, 340), (900, 500), (800, 600), (1024, 600), (390, 664))
  screen = open_touch_screen(width, height)
  tab = screen.tab
  for button in ["Days", "The Club Cup"] { tab.tap(button) }
  expect screen.swipe_to("Finn: Tow") and screen.shows(air)
  expect tab.count(css(".doing", text: "Ready to launch")) == 6
  playing.call_it_a_day(tab)
  expect screen.swipe_to("Fly it again")
  screen.tap_middle(tab.bounding_box("Fly it again"))
  expect screen.shows(air) and (width < height or screen.shows("Ada: Tow"))
}

fn places(tab: BrowserTab) -> List<BoundingBox> { tab.bounding_boxes(css("#air, aside li")) }

test "on an upright phone, a tip that comes or goes doesn't move Bram's Cancel" {
  set_time_limit(120s)
  screen = open_touch_screen(390, 844)
  tab = screen.tab
  at_noon = places(tab)
  for name in ["Ada", "Bram", "Cleo"] {
    tab.tap("{name}: Tow")
    wait(500ms)
    expect places(tab) == at_noon
  }

  cancel = tab.bounding_box("Bram: Cancel")
  while card(tab, "ada", ".doing") == "On tow" { wait(500ms) }
  expect time_shown(tab) is "12:03" | "12:04" and places(tab) == at_noon
  expect screen.shows(css(".tip")) and not tab.bounding_box(css(".tip")).overlaps(at_noon[0])
  screen.tap_middle(cancel)
  expect card(tab, "bram", ".doing") == "Ready to launch" and card(tab, "ada", ".stops") == "1 stop"
  tab.tap("Fast")
  while time_shown(tab) < "12:41" { wait(500ms) }
  expect not tab.is_visible(css(".tip")) and places(tab) == at_noon
}

// If the page or the list gets shorter while it's scrolled to its end, the browser scrolls it back.
test "nothing but scrolling moves the map or a card, wherever they're scrolled to" {
  set_time_limit(240s)
  (width, height, day) = each(
    (390, 664, 0),
    (320, 568, 4),
    (844, 390, 0),
    (667, 375, 4),
    (820, 1180, 0),
    (1000, 520, 0),
    (1280, 570, 4),
  )

  tab = open_touch_screen(width, height).tab
  for button in ["Days", briefings[day].title] { tab.tap(button) }
  last = css("aside li:last-child")
  for keys in ["1 t f", "2", "1 shift+l enter", "3 c", "escape", "1 u h", "2 t", "3", "1 t", "3"] {
    if time_shown(tab) != "12:00" { tab.scroll_by(last, 0.0, 2000.0) }
    before = places(tab)
    for key in keys.words() { tab.press(key) }
    expect places(tab) == before
    for _ in 0..3 {
      wait(1s)
      expect places(tab) == before
    }
  }

  // The tips have ended by now.
  expect time_shown(tab) > "12:40"
}

test "cards that are scrolled stay put when the button that's tapped goes, or a dialog comes" {
  set_time_limit(120s)
  (width, height) = each((390, 664), (844, 390))
  screen = open_touch_screen(width, height)
  tab = screen.tab
  for button in ["Days", "The Club Cup"] { tab.tap(button) }
  expect screen.swipe_to("Finn: Tow")
  before = places(tab)
  for button in ["Finn: Tow", "Finn: Undo", "Finn: Home"] {
    screen.tap_middle(tab.bounding_box(button))
    wait(1s)
    expect not tab.is_visible(button) and places(tab) == before
  }

  for key in ["?", "escape"] {
    tab.press(key)
    expect places(tab) == before
  }
}

// What The Club Cup's six cards have to find room for.
type Crowding = one_tow | every_button | longest_field

fn with_six_cards(crowding: Crowding) -> BrowserTab {
  tab = open_game()
  for button in ["Days", "The Club Cup"] { tab.click(button) }
  match crowding {
    :one_tow => {
      tab.click("Ada: Tow")
      wait(2s)
    }
    :every_button => {
      tab.click("Bram: Tow")
      play_until(tab, "12:06")
      for key in ["h", "r", "r", "r", "enter"] { tab.press(key) }
      expect card(tab, "bram", ":is(.doing, button.small)")
        == "Hurrying to White Horse, Undo, Hurry, Home"
    }
    :longest_field => {
      for pilot in 1..=6 {
        for key in "{pilot} m enter shift+l l l l l enter".words() { tab.press(key) }
      }

      wait(2s)
      expect tab.texts(css(".stops")) == List.filled(6, "1 stop")
      expect tab.texts(css(".bound-for")) == List.filled(6, "Land at Miller's Meadow")
    }
  }

  tab
}

test "all six cards show whole at 1366 by 700, with the chart under them" {
  set_time_limit(120s)
  tab = with_six_cards(each(Crowding.all))
  tab.resize(1366, 700)
  (list, last) = (tab.bounding_box(css("aside ul")), tab.bounding_box(css("#pilot-finn")))
  expect last.y + last.height <= list.y + list.height
  chart = tab.bounding_box(css("#chart"))
  expect list.y + list.height <= chart.y and chart.y + chart.height <= 700.0
}

test "a card has room for Undo, Hurry and Home, at 1366 by 700 and on a phone" {
  set_time_limit(120s)
  tab = with_six_cards(:every_button)
  for (width, height) in [(1366, 700), (390, 800)] {
    tab.resize(width, height)
    whole = tab.bounding_box(css("#pilot-bram"))
    var edge = whole.x
    for part in [".name", ".doing", ".undo", ".hurry", ".command"] {
      box = tab.bounding_box(css("#pilot-bram {part}"))
      expect edge <= box.x
      edge = box.x + box.width
    }

    expect edge <= whole.x + whole.width and not tab.overflows_horizontally(css("html"))
    expect not tab.overflows_horizontally(css("#pilot-bram .doing"))
  }
}

test "every card has room for a stop and the longest field, at 1366 by 700 and on a phone" {
  set_time_limit(120s)
  tab = with_six_cards(:longest_field)
  for (width, height) in [(1366, 700), (390, 844), (667, 375)] {
    tab.resize(width, height)
    for entry in briefings[4].entries {
      id = "#pilot-{entry.member.name}"
      parts = tab.bounding_boxes(css("{id} :is(.line, .task) > *"))
      for i, part in parts { expect not parts[..i].any(other => other.overlaps(part)) }
      for part in [id, "{id} .bound-for"] { expect not tab.overflows_horizontally(css(part)) }
    }
  }
}
