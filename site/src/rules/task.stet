// A cross-country task, and how much of it has been flown.
import ./space { Point }

// A glider has to come within this many meters of a turning point.
pub const zone_radius = 1500

pub data TurningPoint { name: Text, at: Point }

// Where and when a glider was seen in a turning point's zone.
pub data Rounding { at: Point, tick: Int }

pub type Task { pub readonly points: List<TurningPoint>, pub readonly rounded: List<Rounding> }
  // The first rounding was at the first point on the list, the second at the second, and so on.
  claim @rounded.size <= @points.size
  claim every i in 0..@rounded.size { is_in_zone(@rounded[i].at, @points[i]) }
  claim every i in 1..@rounded.size { @rounded[i - 1].tick < @rounded[i].tick }

spec fn is_in_zone(at: Point, point: TurningPoint) -> Bool {
  (east, south) = (point.at.x - at.x, point.at.y - at.y)
  east * east + south * south <= zone_radius * zone_radius
}

pub fn Task.new(take points: List<TurningPoint>) -> Task { Task { points, rounded: [] } }

// The only turning point that would count now. It's none once they've all been rounded.
pub fn Task.next(self) -> read TurningPoint? { @points.get(@rounded.size) }

// Notes where the glider is, which rounds the next turning point if it's in that one's zone.
pub fn Task.pass_over(edit self, at: Point, tick: Int) {
  require @rounded.is_empty() or @rounded[@rounded.size - 1].tick < tick
  claim has_passed_over(old self, self, Rounding { at, tick })

  point = @next() else return
  if at.is_within(zone_radius, point.at) { @rounded.push(Rounding { at, tick }) }
}

// The sighting counts if it's in the zone of the next point, and otherwise nothing changes.
pub spec fn has_passed_over(before: Task, now: Task, seen: Rounding) -> Bool {
  done = before.rounded.size
  counts = done < before.points.size and is_in_zone(seen.at, before.points[done])
  now.points == before.points
    and now.rounded == if counts { before.rounded + [seen] } else { before.rounded }
}

// The corners of the course, which starts and ends at `home`.
pub fn Task.course(self, home: Point) -> List<Point> {
  [home] + @points.map(point => point.at) + [home]
}

pub fn Task.kilometers(self, home: Point) -> Int {
  course = @course(home)
  var meters = 0.0
  for i in 1..course.size { meters += course[i - 1].distance_to(course[i]) }
  space.whole(meters / 1000.0)
}
