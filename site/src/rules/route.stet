// The stops that a pilot makes for, in order, before pressing on with their task.
import ./space { Point }
import ./task { TurningPoint }
import ./weather { Thermal }

pub const max_stops = 5

pub type Stop = cloud(Thermal) | place(Point) | turn(TurningPoint)

pub fn Stop.at(self, tick: Int) -> Point {
  match self {
    :cloud(thermal) => thermal.place(tick)
    :place(place) => place
    :turn(point) => point.at
  }
}

pub fn Stop.has_died(self, tick: Int) -> Bool {
  self is :cloud(thermal) and not thermal.is_rising(tick)
}
