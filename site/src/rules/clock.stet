// The flying day, which is counted in ticks from noon.
import ./space { ticks_a_minute }

pub fn minutes(count: Int) -> Int { count * ticks_a_minute }

pub const sunset = minutes(6 * 60)

// Tows and thermals end early enough for a glider to come down from any height by sunset.
pub const last_tow = minutes(5 * 60)
pub const last_lift = minutes(5 * 60 + 25)

// The time of day, such as "14:05".
pub fn time_text(tick: Int) -> Text {
  minute = tick / ticks_a_minute
  "{12 + minute / 60}:{(minute % 60).zero_pad(2)}"
}

expect time_text(0) == "12:00" and time_text(minutes(125)) == "14:05"
expect time_text(last_tow) == "17:00" and time_text(last_lift) == "17:25"
expect time_text(sunset) == "18:00"
