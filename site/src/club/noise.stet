// Smooth, repeatable noise, for roughening hills and scattering woods.
import ../rules/space { blend }

// A number from 0 to 1 that looks unrelated to those of its neighbors.
pub fn scatter(x: F64, y: F64) -> F64 {
  jumbled = (x * 127.1 + y * 311.7).sin() * 43758.5453
  jumbled - jumbled.floor()
}

// It wanders between 0 and 1, with about one bump to a unit.
pub fn smooth(x: F64, y: F64) -> F64 {
  (left, top) = (x.floor(), y.floor())
  upper = blend(scatter(left, top), scatter(left + 1.0, top), ease(x - left))
  lower = blend(scatter(left, top + 1.0), scatter(left + 1.0, top + 1.0), ease(x - left))
  blend(upper, lower, ease(y - top))
}

// The same, with smaller bumps on top.
pub fn rough(x: F64, y: F64) -> F64 {
  0.6 * smooth(x, y)
    + 0.28 * smooth(1.7 * x + 1.3 * y, 1.7 * y - 1.3 * x)
    + 0.12 * smooth(4.3 * x + 9.0, 4.3 * y)
}

// Rises from 0 to 1 as its argument does, but gently at each end.
pub fn ease(share: F64) -> F64 {
  part = share.clamp(0.0, 1.0)
  part * part * (3.0 - 2.0 * part)
}
