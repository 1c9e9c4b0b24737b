// The gliders, their name tags and the towplane.
import browser
import math { pi }
import ../club/season { Member }
import ../club/vale
import ../rules/day { Day }
import ../rules/pilot { Pilot }
import ../words
import ./sheet { Pen, Spot, circle, faintly, fill, ink, paper, path, sans, spot_of, stamp, stroke }
import ./sky { drift }

pub data Pose { spot: Spot, heading: F64 }

// A rectangle, by its middle and half its size.
pub data Patch { middle: Spot, half: Spot = Spot {} }

// Where a pilot's glider and name tag are drawn. Either one can be picked up. The pose of one
// that's circling goes round `glider`.
pub data Marker { glider: Spot, pose: Pose, tag: Patch }

const tag_height = 18.0

fn tag_width(pilot: Pilot) -> F64 {
  if pilot.is_flying() { 88.0 } else { 40.0 }
}

pub fn markers(day: Day, part_tick: F64, size: F64) -> List<Marker> {
  count = day.pilots.size
  anchors = List.filled_by(count, i => {
    if day.pilots[i].is_home() { apron(i, count) } else { smooth_spot(day.pilots[i], part_tick) }
  })

  var taken = anchors.map(anchor => body(anchor, size))
  for i, pilot in day.pilots {
    if pilot.is_home() { taken.push(home_tag(pilot, i, count, size)) }
  }

  var placed = List<Marker>()
  for i, pilot in day.pilots {
    pose = pose_of(pilot, anchors[i], day.tick, F64(day.tick) + part_tick + 5.0 * F64(i))
    if pilot.is_home() {
      placed.push(Marker { glider: anchors[i], pose, tag: home_tag(pilot, i, count, size) })
      continue
    }

    // A glider that has drifted off the map can still be picked up by its tag.
    tag = free_patch(anchors[i].nearest_on_sheet(), tag_half(pilot, size), taken, size)
    taken.push(tag)
    placed.push(Marker { glider: anchors[i], pose, tag })
  }

  placed
}

pub fn body(glider: Spot, size: F64) -> Patch {
  Patch { middle: glider, half: Spot { x: 12.0, y: 9.0 } * size }
}

// Gliders that are at home stand round the airfield, within a kilometer of its middle.
fn apron(index: Int, count: Int) -> Spot {
  angle = pi * (2.0 * F64(index) / F64(count) - 0.5)
  spot_of(vale.home.at) + Spot { x: angle.cos(), y: angle.sin() } * 13.0
}

// They're too close together to pick up there, so their tags are listed beside it, and stay put.
fn home_tag(pilot: Pilot, index: Int, count: Int, size: F64) -> Patch {
  row = F64(index) - F64(count - 1) / 2.0
  middle = spot_of(vale.home.at) + Spot { x: 55.0, y: 22.0 * row } * size
  Patch { middle, half: tag_half(pilot, size) }
}

fn tag_half(pilot: Pilot, size: F64) -> Spot {
  Spot { x: tag_width(pilot), y: tag_height + 3.0 } * (size / 2.0)
}

fn smooth_spot(pilot: Pilot, part_tick: F64) -> Spot {
  step = match pilot.flight.phase {
    :gliding(glide, _) => (spot_of(glide.to) - spot_of(glide.from.at)) / F64(glide.ticks)
    :circling => drift(pilot.flight.world.wind)
    else => Spot {}
  }

  spot_of(pilot.flight.fix.at) + step * part_tick
}

// A real circle would be too small to see, so it's drawn much wider.
fn pose_of(pilot: Pilot, spot: Spot, tick: Int, moment: F64) -> Pose {
  (here, target) = (pilot.flight.fix.at, pilot.target(tick))
  if not pilot.is_flying() { return Pose { spot, heading: -pi / 2.0 } }
  if pilot.flight.phase is not :circling and here != target {
    return Pose { spot, heading: here.angle_to(target) }
  }

  turn = moment * 0.3
  Pose { spot: spot + Spot { x: turn.cos(), y: turn.sin() } * 8.0, heading: turn + pi / 2.0 }
}

// A tag goes on either side of its glider, as nearly level with it as there's room for.
pub fn free_patch(anchor: Spot, half: Spot, taken: [Patch], size: F64) -> Patch {
  across = 20.0 * size + half.x
  for rise in 0..250 by 2 {
    for (side, way) in [(1.0, 1.0), (1.0, -1.0), (-1.0, 1.0), (-1.0, -1.0)] {
      tag = Patch { middle: anchor.shifted(side * across, way * F64(rise) * size), half }
      fits = (tag.middle - half).is_on_sheet() and (tag.middle + half).is_on_sheet()
      if fits and not taken.any(other => other.overlaps(tag)) { return tag }
    }
  }

  Patch { middle: anchor.shifted(across, 0.0), half }
}

pub fn Patch.overlaps(self, other: Patch) -> Bool {
  offset = other.middle - @middle
  offset.x.abs() <= @half.x + other.half.x and offset.y.abs() <= @half.y + other.half.y
}

pub fn glider(pen: Pen, pose: Pose, color: Str, size: F64) {
  stamp(pen, pose.spot, () => airframe(pen, color, 15.0, 2.0), size: size, angle: pose.heading)
}

// One that's at home is drawn small, with a line from the airfield to its tag.
pub fn parked_glider(pen: Pen, marker: Marker, color: Str, size: F64) {
  tag = marker.tag.middle.shifted(-marker.tag.half.x, 0.0)
  path(pen, [spot_of(vale.home.at).shifted(14.0 * size, 0.0), tag])
  stroke(pen, color, 1.2 * size)
  glider(pen, marker.pose, color, 0.4 * size)
}

// Rings that spread from a glider which needs attention.
pub fn alarm(pen: Pen, spot: Spot, moment: F64, size: F64) {
  for lag in [0.0, 0.5] {
    spread = (moment / 10.0 + lag).floor_mod(1.0)
    circle(pen, spot, (12.0 + 24.0 * spread) * size)
    faintly(pen, 1.0 - spread, () => stroke(pen, "#ff4d00", 3.5 * size))
  }
}

// It points to the right.
fn airframe(pen: Pen, color: Str, half_span: F64, half_chord: F64) {
  pen.begin_path()
  for (x, along, across) in [(2.0, half_chord, half_span), (-0.5, 8.0, 1.6), (-7.0, 1.2, 4.4)] {
    pen.move_to(x + along, 0)
    pen.ellipse(x, 0, along, across, 0, 0, 2.0 * pi)
  }

  stroke(pen, "white", 2.4)
  fill(pen, color)
}

pub fn tag(pen: Pen, marker: Marker, member: Member, pilot: Pilot, is_selected: Bool, size: F64) {
  height = if pilot.is_flying() { " {words.meters(pilot.flight.fix.height)}" } else { "" }
  width = tag_width(pilot)
  stamp(pen, marker.tag.middle, () => {
    pen.begin_path()
    pen.round_rect(-width / 2.0, -tag_height / 2.0, width, tag_height, 9)
    fill(pen, if is_selected { member.color } else { paper })
    stroke(pen, if is_selected { paper } else { member.color }, 1.2)
    pen.font = "bold 11px {sans}"
    pen.text_align = :center
    pen.text_baseline = :middle
    pen.fill_style = if is_selected { paper } else { member.color }
    pen.fill_text("{member.title}{height}", 0, 0.5, width - 8.0)
  }, size: size)
}

pub fn towplane(pen: Pen, day: Day, markers: [Marker], part_tick: F64, size: F64) {
  pose = match day.tug {
    :ready => Pose { spot: spot_of(vale.home.at).shifted(-28.0 * size, 0.0), heading: -pi / 2.0 }
    :towing(pilot) => {
      towed = markers[pilot].pose
      ahead = towed.spot + Spot { x: towed.heading.cos(), y: towed.heading.sin() } * (28.0 * size)
      path(pen, [towed.spot, ahead])
      stroke(pen, ink, 1.0)
      Pose { ..towed, spot: ahead }
    }
    :returning(from, since, due) => {
      at = from.toward(vale.home.at, (F64(day.tick - since) + part_tick) / F64(due - since))
      Pose { spot: spot_of(at), heading: from.angle_to(vale.home.at) }
    }
  }

  stamp(pen, pose.spot, () => airframe(pen, ink, 10.0, 2.8), size: size, angle: pose.heading)
}
