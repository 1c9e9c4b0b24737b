// What the prover needs to know about the rounding of floats in `blend` and `whole`.
import ./space { blend, whole }

// A height that's blended across and down a square is no higher than its highest corner.
pub proof fn stays_under_corners(a: i32, b: i32, c: i32, d: i32, across: F64, down: F64) {
  require not across.is_nan(), not down.is_nan()

  spec upper = blend(F64(a), F64(b), across)
  spec lower = blend(F64(c), F64(d), across)
  spec top = max(max(a, b), max(c, d))
  claim whole(blend(upper, lower, down)) <= top

  second_blend_stays_under(upper, lower, down, top)
  rounds_under(blend(upper, lower, down), top)
}

proof fn second_blend_stays_under(from: F64, to: F64, share: F64, top: i32) {
  require -3e9 <= from <= F64(top) + 0.01, -3e9 <= to <= F64(top) + 0.01, not share.is_nan()
  claim -4e9 <= blend(from, to, share) <= F64(top) + 0.1
}

proof fn rounds_under(number: F64, top: i32) {
  require -4e9 <= number <= F64(top) + 0.1
  claim whole(number) <= top
}

// Floats round numbers of this size by very little.
pub fn is_modest(number: Int) -> Bool { -1_000_000_000 <= number <= 1_000_000_000 }

// One coordinate of a glider's place, as `Glide.place_after` works it out.
pub fn along(from: Int, to: Int, flown: Int, ticks: Int) -> Int {
  whole(blend(F64(from), F64(to), F64(flown) / F64(ticks)))
}

// Rounding never takes a glider back along its track by more than a meter.
pub proof fn goes_one_way(from: Int, to: Int, early: Int, late: Int, ticks: Int) {
  require 0 < early <= late < ticks, is_modest(ticks), is_modest(from), is_modest(to)
  claim if from <= to {
    along(from, to, early, ticks) <= along(from, to, late, ticks) + 1
  }

  claim if from >= to {
    along(from, to, late, ticks) <= along(from, to, early, ticks) + 1
  }

  (a, b) = (F64(early) / F64(ticks), F64(late) / F64(ticks))
  (p, q) = (blend(F64(from), F64(to), a), blend(F64(from), F64(to), b))
  blend_goes_one_way(i32(from), i32(to), a, b)
  if from <= to { rounds_in_order(p, q) }

  // Going west or north, the order is the other way round.
  if from >= to { rounds_in_order(q, p) }
}

proof fn blend_goes_one_way(from: i32, to: i32, a: F64, b: F64) {
  require 0.0 <= a <= b <= 1.0

  spec p = blend(F64(from), F64(to), a)
  spec q = blend(F64(from), F64(to), b)
  claim p.abs() <= 1e10 and q.abs() <= 1e10
  claim if from <= to { p <= q + 0.01 }
  claim if from >= to { q <= p + 0.01 }
}

proof fn rounds_in_order(a: F64, b: F64) {
  require a.abs() <= 1e10, b.abs() <= 1e10, a <= b + 0.01
  claim whole(a) <= whole(b) + 1
}

pub fn ratio(part: Int, unit: Int) -> F64 { F64(part) / F64(unit) }

pub proof fn divides_in_order(low: i32, high: i32, unit: i32, limit: Int) {
  require low <= high, unit > 0, 0 <= limit <= Int.max_value()
  claim ratio(low, unit).to_int_clamped(0, limit) <= ratio(high, unit).to_int_clamped(0, limit)

  prove -3e9 <= ratio(low, unit) <= ratio(high, unit) <= 3e9
}
