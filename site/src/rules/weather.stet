// A day's thermals. They all follow from the weather's seed, so a day can be flown again.
import random
import ./clock { last_lift, minutes }
import ./space { Point, tick_seconds, whole }
import ./world { Wind }

pub data Weather {
  wind: Wind,
  cloudbase: Int,
  // How fast the air rises in a typical thermal at the best time of day, in centimeters a second.
  strength: Int,
  // The longest that any part of the map waits for its next thermal, in minutes.
  lull: Int,
  seed: Int,
}

// The air rises at `strength` from `born` until `ends`, while the cloud on top of it grows.
pub data Thermal { source: Point, wind: Wind, born: Int, ends: Int, strength: Int, top: Int }

// A cloud outlives its thermal by this long.
pub const fading_time = minutes(7)

// Each square of this many meters has one thermal at a time, which spreads them over the map.
const patch = 11_250

pub fn Thermal.place(self, tick: Int) -> Point { @wind.carry(@source, tick - @born) }
pub fn Thermal.is_rising(self, tick: Int) -> Bool { @born <= tick < @ends }
pub fn Thermal.has_cloud(self, tick: Int) -> Bool { @born <= tick < @ends + fading_time }

// How far the air rises in one tick.
pub fn Thermal.lift(self) -> Int { @strength * tick_seconds }

// Every thermal of the day, over a map that stretches to `corner`.
pub fn Weather.thermals(self, corner: Point) -> List<Thermal> {
  claim every thermal in result {
    thermal.ends <= last_lift and thermal.wind == @wind and thermal.top == @cloudbase
  }

  var rng = random.new(@seed)
  var thermals = List<Thermal>()
  for top in 0..corner.y - patch / 2 by patch {
    for left in 0..corner.x - patch / 2 by patch {
      var born = -rng.below(minutes(25))
      while born < last_lift - minutes(15) {
        middle = Point {
          x: left + rng.between(1500, patch - 1500),
          y: top + rng.between(2500, patch),
        }

        thermal = @thermal_over(middle, born, edit rng)
        born = thermal.ends + rng.between(minutes(2), minutes(@lull))
        thermals.push(thermal)
      }
    }
  }

  thermals
}

// A thermal that drifts over `middle` halfway through its life.
fn Weather.thermal_over(self, middle: Point, born: Int, edit rng: random.Rng) -> Thermal {
  ends = min(born + rng.between(minutes(22), minutes(40)), last_lift)
  strength = whole(F64(@strength) * warmth(born) * (0.75 + 0.5 * rng.float()))
  source = @wind.carry(middle, (born - ends) / 2)
  Thermal { source, wind: @wind, born, ends, strength, top: @cloudbase }
}

// The sun's heating is 1 at two o'clock, and less before and after.
fn warmth(tick: Int) -> F64 {
  hours_off_peak = F64(tick - minutes(120)) / F64(minutes(60))
  1.0 - 0.03 * hours_off_peak * hours_off_peak
}
