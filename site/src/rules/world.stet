// All that stays the same through a day's flying: the ground, the wind and the places to land.
import ./space { Fix, Point, tick_seconds }
import ./terrain { Terrain }

// In meters a second. Even the strongest wind is slower than the slowest glider.
pub type WindSpeed = Int where -10 <= it <= 10

// The way that the air is going.
pub data Wind { east: WindSpeed = 0, south: WindSpeed = 0 }

pub fn Wind.carry(self, from: Point, ticks: Int) -> Point {
  Point { x: from.x + @east * tick_seconds * ticks, y: from.y + @south * tick_seconds * ticks }
}

// A pilot would rather land at a field of higher rank.
pub table FieldKind | rank: Int {
  farm              | 0
  airstrip          | 1
  home              | 2
}

pub data Field { name: Text, at: Point, kind: FieldKind }

pub data World { terrain: Terrain, wind: Wind, fields: List<Field> } where fields.size > 0

// The club's own airfield is listed first.
pub fn World.home(self) -> read Field { @fields[0] }

// How far a fix is above the ground.
pub fn World.clearance(self, fix: Fix) -> Int { fix.height - @terrain.height_at(fix.at) }
