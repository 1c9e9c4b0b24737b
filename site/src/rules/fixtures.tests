// A small country whose answers can be worked out by hand.
import ./glide { Wing }
import ./space { Fix, Point, km, meter }
import ./terrain { Terrain }
import ./world { Field, Wind, World }

// In still air it covers 100 m in a tick and loses 5 m, so it glides 20 to 1.
pub const trainer = Wing { airspeed: 25, sink_rate: 125 }

pub const club = Field { name: "Club", at: km(20.0, 20.0), kind: :home }
pub const strip = Field { name: "Strip", at: km(40.0, 20.0), kind: :airstrip }
pub const meadow = Field { name: "Meadow", at: km(36.0, 24.0), kind: :farm }
pub const stubble = Field { name: "Stubble", at: km(36.0, 30.0), kind: :farm }

// A plain at sea level, with a ridge of `ridge` meters that runs north to south. Its crest is 30 km
// from the west edge, and each side is 1 km wide.
pub fn country(wind: Wind = Wind {}, ridge: Int = 0) -> World {
  terrain =
    Terrain.survey(km(60.0, 40.0), 1000, at => if at.x == 30_000 { ridge * meter } else { 0 })
  World { terrain, wind, fields: [club, strip, meadow, stubble] }
}

pub fn above(at: Point, meters: Int) -> Fix { Fix { at, height: meters * meter } }
