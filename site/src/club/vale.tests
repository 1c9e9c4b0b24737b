// These compare outlines over the real hills with glides that are flown to places on either side.
import random
import ../rules/glide { Wing, plan, trimmed }
import ../rules/reach
import ../rules/space { Fix }
import ../rules/world { World }
import ./season { Member, briefings }

data Glider { world: Frozen<World>, wing: Wing, fix: Fix }

fn worlds() -> List<Frozen<World>> {
  terrain = survey()
  briefings.map(briefing => briefing.begin(terrain).world)
}

// Any of the club's gliders on any day, anywhere between the ground and cloudbase.
fn scattered_gliders(count: Size, is_hurrying: Bool) -> List<Glider> {
  var rng = random.new(1), gliders = List<Glider>()
  for day, world in worlds() {
    for _ in 0..count / briefings.size {
      at = Point { x: rng.below(corner.x), y: rng.below(corner.y) }
      height = rng.between(world.terrain.height_at(at), briefings[day].weather.cloudbase)
      wing = trimmed(Member.all[rng.below(Member.all.size)].wing, is_hurrying)
      gliders.push(Glider { world, wing, fix: Fix { at, height } })
    }
  }

  gliders
}

fn Glider.outline(self) -> List<Point> {
  reach.outline(@world.value, @wing, @fix).map(found => found.at)
}

// The closest that a glide to a place comes to the ground, which is negative if it goes under.
fn Glider.spare_at(self, place: Point) -> Int {
  glide = plan(@world.wind, @wing, @fix, place)
  var least = Int.max_value()
  for tick in 0..=glide.ticks { least = min(least, @world.clearance(glide.after(tick))) }
  least
}

// Going east from a place that's inside crosses the line an odd number of times. A field that's
// only just reached is itself a corner, which counts too.
fn encloses(line: [Point], place: Point) -> Bool {
  if line.has(place) { return true }
  var is_inside = false
  for i, from in line {
    to = line[(i + 1) % line.size]
    if (from.y > place.y) == (to.y > place.y) { continue }
    crossing = F64(from.x) + F64(to.x - from.x) * F64(place.y - from.y) / F64(to.y - from.y)
    if crossing > F64(place.x) { is_inside = not is_inside }
  }

  is_inside
}

test "a field that's reached through a dip in the hills is inside the outline" {
  // From 1,448 m there's 65 m to spare over Black Knap.
  (meters, spare) = each((1448, 65), (1383, 0), (1382, -1))
  fix = Fix { at: km(50.63, 32.89), height: meters * meter }
  dev = Glider { world: worlds()[1], wing: Member.dev.wing, fix }
  mere_pasture = km(77.0, 45.0)
  expect dev.spare_at(mere_pasture).floor_div(meter) == spare
  expect encloses(dev.outline(), mere_pasture) == (spare >= 0)
}

test "a field is inside an outline exactly when it's in reach" {
  set_time_limit(120s)
  is_hurrying = each(false, true)
  for glider in scattered_gliders(1000, is_hurrying) {
    line = glider.outline()
    inside = fields.filter(field => encloses(line, field.at))
    expect inside == fields.filter(field => glider.spare_at(field.at) >= 0)
  }
}

// The most height that a glide to a place on the line would have left over, or be short by. On each
// bearing, no place that's on the wrong side of the line is out by more than the line itself.
fn Glider.worst_error(self) -> Int {
  line = @outline()
  var worst = 0
  for i in 1..line.size {
    for share in [0.0, 0.25, 0.5, 0.75] {
      worst = max(worst, @spare_at(line[i - 1].toward(line[i], share)).abs())
    }
  }

  worst
}

test "the line is never out by 150 m of height, seldom by 75, and mostly not by 25" {
  set_time_limit(120s)
  is_hurrying = each(false, true)
  errors = scattered_gliders(500, is_hurrying).map(glider => glider.worst_error())
  expect errors.all(error => error < 150 * meter)
  expect errors.count(error => error >= 75 * meter) <= errors.size / 100
  expect errors.count(error => error >= 25 * meter) < errors.size / 2
}

test "the line doesn't cut through a spur that lies between two of its corners" {
  (at, height) = each((km(6.262, 26.296), 125_958), (km(66.273, 16.25), 135_000))
  ada = Glider { world: worlds()[1], wing: Member.ada.wing, fix: Fix { at, height } }
  expect ada.worst_error() < 150 * meter
}

test "the line is out by under 150 m in the three worst places that a search of 40,000 found" {
  (day, member, at, height) = each(
    (3, Member.elsa, km(31.41, 10.454), 115_204),
    (3, Member.ada, km(6.89, 25.488), 118_654),
    (1, Member.ada, km(14.666, 17.389), 125_454),
  )

  glider = Glider { world: worlds()[day], wing: member.wing, fix: Fix { at, height } }
  expect glider.worst_error() < 150 * meter
}
