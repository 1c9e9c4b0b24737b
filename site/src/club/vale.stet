// The country that the club flies over.
import ../rules/space { Point, km, meter, whole }
import ../rules/task { TurningPoint }
import ../rules/terrain { Terrain }
import ../rules/world { Field }
import ./noise

pub const corner = km(90.0, 60.0)

pub const home = Field { name: "Lark Down", at: km(38.0, 32.0), kind: :home }

pub const fields: List<Field> = [
  home,
  Field { name: "Eastfold Strip", at: km(72.0, 28.0), kind: :airstrip },
  Field { name: "Norbury Strip", at: km(40.0, 15.0), kind: :airstrip },
  Field { name: "Westwick Strip", at: km(11.0, 37.0), kind: :airstrip },
  Field { name: "Miller's Meadow", at: km(23.0, 25.0), kind: :farm },
  Field { name: "Cuckoo Farm", at: km(26.0, 39.0), kind: :farm },
  Field { name: "Long Acre", at: km(52.0, 29.0), kind: :farm },
  Field { name: "Glebe Field", at: km(51.0, 16.0), kind: :farm },
  Field { name: "Otter Farm", at: km(41.0, 46.0), kind: :farm },
  Field { name: "Hay Bottom", at: km(54.0, 43.0), kind: :farm },
  Field { name: "Castle Park", at: km(73.0, 11.0), kind: :farm },
  Field { name: "Heron Farm", at: km(84.0, 23.0), kind: :farm },
  Field { name: "Mere Pasture", at: km(77.0, 45.0), kind: :farm },
  Field { name: "High Intake", at: km(22.0, 5.0), kind: :farm },
  Field { name: "Crow's Nest", at: km(7.0, 9.0), kind: :farm },
  Field { name: "Chalk Piece", at: km(20.0, 55.0), kind: :farm },
  Field { name: "World's End", at: km(57.0, 56.0), kind: :farm },
]

pub const abbey = TurningPoint { name: "Abbey", at: km(46.0, 9.0) }
pub const windmill = TurningPoint { name: "Windmill", at: km(19.0, 31.0) }
pub const viaduct = TurningPoint { name: "Viaduct", at: km(47.0, 51.0) }
pub const castle = TurningPoint { name: "Castle", at: km(77.0, 17.0) }
pub const boathouse = TurningPoint { name: "Boathouse", at: km(78.0, 37.0) }
pub const white_horse = TurningPoint { name: "White Horse", at: km(11.0, 52.0) }
pub const quarry = TurningPoint { name: "Quarry", at: km(14.0, 6.0) }

// A line of hills that stands `meters` above the vale.
pub data Ridge { name: Text, crest: List<Point>, meters: F64 }

pub const ridges: List<Ridge> = [
  Ridge {
    name: "Long Edge",
    crest: [km(58.0, 4.0), km(62.5, 14.0), km(61.0, 23.5)],
    meters: 900.0,
  },
  Ridge {
    name: "Black Knap",
    crest: [km(62.0, 36.5), km(66.0, 44.0), km(68.0, 55.0)],
    meters: 780.0,
  },
  Ridge {
    name: "Raven Fell",
    crest: [km(4.0, 22.0), km(17.0, 15.5), km(30.0, 12.0)],
    meters: 820.0,
  },
  Ridge {
    name: "Hog's Back",
    crest: [km(9.0, 44.5), km(22.0, 46.5), km(33.0, 54.0)],
    meters: 520.0,
  },
]

pub const river: List<Point> = [
  km(41.0, -2.0), km(44.0, 4.0), km(49.0, 9.0), km(44.0, 16.0), km(49.0, 22.0), km(44.0, 28.0),
  km(49.0, 35.0), km(45.0, 41.0), km(49.0, 46.0), km(45.5, 52.0), km(50.0, 57.0), km(48.0, 63.0),
]

pub const lake = km(83.0, 36.0)

// How far a ridge's slopes spread from its crest, in meters.
const ridge_spread = 8500.0

pub fn survey() -> Terrain { Terrain.survey(corner, 250, ground_height) }

fn ground_height(at: Point) -> Int {
  (east, south) = (F64(at.x) / 1000.0, F64(at.y) / 1000.0)

  // The land flattens toward the lake, so that its water lies level.
  rolling =
    150.0 * noise.rough(east / 11.0, south / 11.0) * noise.ease(at.distance_to(lake) / 8000.0 - 0.5)

  // Noise bends the crests, and folds the slopes into spurs and gullies.
  bent = km(
    east + 5.0 * (noise.smooth(east / 5.0 + 40.0, south / 5.0) - 0.5),
    south + 5.0 * (noise.smooth(east / 5.0, south / 5.0 + 70.0) - 0.5),
  )

  folds = 1.12 - 0.75 * (noise.rough(east / 2.6, south / 2.6 + 20.0) - 0.5).abs()
  hills = ridges.sum(ridge => ridge.height_at(bent))
  whole((60.0 + rolling + hills * folds) * F64(meter))
}

fn Ridge.height_at(self, at: Point) -> F64 {
  nearness = max(0.0, 1.0 - distance_to_line(at, @crest).hypot(500.0) / ridge_spread)
  @meters * nearness * nearness
}

fn distance_to_line(at: Point, line: [Point]) -> F64 {
  var least = F64.infinity()
  for i in 1..line.size {
    (from, to) = (line[i - 1], line[i])
    along = (at.x - from.x) * (to.x - from.x) + (at.y - from.y) * (to.y - from.y)
    nearest = from.toward(to, F64(along) / from.distance_to(to).powi(2))
    least = min(least, at.distance_to(nearest))
  }

  least
}
