// The letters on a pilot's stops, and the handle that adds another.
import browser
import math { pi }
import ../rules/day { Day }
import ../words
import ./aircraft { Marker, Patch, body, free_patch }
import ./sheet { Pen, Spot, circle, fill, paper, path, sans, spot_of, stamp, stroke }

// A button that's tied to a place.
pub data Badge { anchor: Spot, spot: Spot }

// Each pilot's letters are on their own side of a stop, so that several can share a cloud.
pub fn letters(day: Day, pilot: Int, size: F64) -> List<Badge> {
  angle = pi * (F64(pilot) / 3.0 - 5.0 / 6.0)
  anchors =
    day.pilots[pilot].route.stops().map(stop => spot_of(stop.at(day.tick)).nearest_on_sheet())
  List.filled_by(anchors.size, i => {
    repeats = anchors[..i].count(earlier => earlier == anchors[i])
    offset = Spot { x: angle.cos(), y: angle.sin() } * ((20.0 + 17.0 * F64(repeats)) * size)
    Badge { anchor: anchors[i], spot: (anchors[i] + offset).nearest_on_sheet(inset: 9.0 * size) }
  })
}

const handle_half = Spot { x: 14.0, y: 14.0 }

// The "+" is beside the last stop, or else the pilot, and keeps clear of all else that's pressed.
pub fn handle(day: Day, pilot: Int, markers: [Marker], size: F64) -> Badge? {
  if not day.can_order(pilot) { return none }
  (own, badges) = (markers[pilot], letters(day, pilot, size))
  anchor = badges.last()?.anchor
    else if day.pilots[pilot].is_flying() {
      own.glider.nearest_on_sheet()
    } else {
      own.tag.middle.shifted(5.0 * size, 0.0)
    }

  rising = day.clouds().filter(cloud => cloud.is_rising(day.tick))
  spots = markers.map(marker => marker.glider)
    + badges.map(badge => badge.spot)
    + rising.map(cloud => spot_of(cloud.place(day.tick)))
  taken = markers.map(marker => marker.tag) + spots.map(spot => body(spot, size))
  Badge { anchor, spot: free_patch(anchor, handle_half * size, taken, size).middle }
}

pub fn Badge.is_under(self, pointer: Spot, size: F64) -> Bool {
  Patch { middle: @spot, half: handle_half * size }.overlaps(Patch { middle: pointer })
}

pub fn letter(pen: Pen, badge: Badge, index: Int, color: Str, is_selected: Bool, size: F64) {
  path(pen, [badge.anchor, badge.spot])
  stroke(pen, color, 1.2 * size)
  circle(pen, badge.anchor, 2.2 * size)
  fill(pen, color)
  stamp(
    pen,
    badge.spot,
    () => {
      circle(pen, Spot {}, 9.0)
      fill(pen, if is_selected { color } else { paper })
      stroke(pen, if is_selected { paper } else { color }, 1.2)
      pen.font = "bold 12px {sans}"
      pen.text_align = :center
      pen.text_baseline = :middle
      pen.fill_style = if is_selected { paper } else { color }
      pen.fill_text(words.letter(index), 0, 0.5)
    },
    size: if is_selected { size } else { 0.75 * size },
  )
}

pub fn plus(pen: Pen, badge: Badge, color: Str, size: F64) {
  // The line starts halfway, to stay off the glider or tag that it comes from.
  path(pen, [(badge.anchor + badge.spot) / 2.0, badge.spot])
  stroke(pen, color, 2.0 * size)
  stamp(pen, badge.spot, () => {
    circle(pen, Spot {}, 10.5)
    fill(pen, paper)
    stroke(pen, color, 2.0)
    path(pen, [Spot { x: -5.0 }, Spot { x: 5.0 }])
    pen.move_to(0, -5)
    pen.line_to(0, 5)
    stroke(pen, color, 2.6)
  }, size: size)
}
