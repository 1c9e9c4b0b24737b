// A small country whose answers can be worked out by hand.
import ./day { Day }
import ./flight { Flight }
import ./glide { Wing }
import ./pilot { News, Pilot }
import ./space { Fix, Point, km, meter }
import ./task { Task, TurningPoint }
import ./terrain { Terrain }
import ./weather { Thermal }
import ./world { Field, Wind, World }

// In still air it covers 100 m in a tick and loses 5 m, so it glides 20 to 1.
pub const trainer = Wing { airspeed: 25, sink_rate: 125 }

pub const club = Field { name: "Club", at: km(20.0, 20.0), kind: :home }
pub const strip = Field { name: "Strip", at: km(40.0, 20.0), kind: :airstrip }
pub const meadow = Field { name: "Meadow", at: km(36.0, 24.0), kind: :farm }
pub const stubble = Field { name: "Stubble", at: km(36.0, 30.0), kind: :farm }

// A plain at sea level, with a ridge of `ridge` meters that runs north to south. Its crest is 30 km
// from the west edge, and each side is 1 km wide.
pub fn country(wind: Wind = Wind {}, ridge: Int = 0) -> World {
  terrain =
    Terrain.survey(km(60.0, 40.0), 1000, at => if at.x == 30_000 { ridge * meter } else { 0 })
  World { terrain, wind, fields: [club, strip, meadow, stubble] }
}

pub fn above(at: Point, meters: Int) -> Fix { Fix { at, height: meters * meter } }

// A glider that has just come off the tow, 720 m above the club.
pub fn released(world: World) -> Flight {
  var flight = Flight(Frozen.of(world), trainer)
  flight.launch()
  while flight.phase is :towed { flight.follow_tug(club.at) }
  flight
}

// Its pilot, with a task to each of `places`.
pub fn off_tow(places: [Point], wind: Wind = Wind {}) -> Pilot {
  Pilot(released(country(wind: wind)), Task(places.map(at => TurningPoint { name: "Mill", at })))
}

// Flies the ticks from `first` to `last`, and gives what the pilot says, and at which of them.
pub fn fly(edit pilot: Pilot, first: Int, last: Int) -> List<(Int, News)> {
  var heard = List<(Int, News)>()
  for tick in first..=last {
    for news in pilot.advance(tick) { heard.push((tick, news)) }
  }

  heard
}

// The trainer climbs in it by 8 m a tick, up to 1,500 m.
pub fn thermal_at(source: Point, ends: Int = 1000, wind: Wind = Wind {}) -> Thermal {
  Thermal { source, wind, born: 0, ends, strength: 325, top: 1500 * meter }
}

// Three pilots on the ground at the club, each with a task to `turn` and back.
pub fn small_day(turn: Point, thermals: List<Thermal> = [], wind: Wind = Wind {}) -> Day {
  world = Frozen.of(country(wind: wind))
  pilot = Pilot(Flight(world, trainer), Task([TurningPoint { name: "Mill", at: turn }]))
  Day(world, thermals, [pilot, pilot, pilot])
}
