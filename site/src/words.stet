// How the page puts the state of the day into words.
import math { tau }
import ./rules/space { Point, meter, whole }
import ./rules/world { Wind }

pub fn meters(height: Int) -> Text { "{(height / meter).with_commas()} m" }

const compass_points = [
  "east", "southeast", "south", "southwest", "west", "northwest", "north", "northeast",
]

pub fn direction(from: Point, to: Point) -> Text {
  compass_points[whole(from.angle_to(to) / tau * 8.0).floor_mod(8)]
}

// A wind is named for where it comes from.
pub fn wind(wind: Wind) -> Text {
  (origin, downwind) = (Point { x: 0, y: 0 }, Point { x: wind.east, y: wind.south })
  "{whole(origin.distance_to(downwind) * 3.6)} km/h from the {direction(downwind, origin)}"
}

expect meters(160_049) == "1,600 m"
expect wind(Wind { east: 7 }) == "25 km/h from the west"
expect wind(Wind { east: -3, south: 4 }) == "18 km/h from the northeast"
