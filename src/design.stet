// Formulas for the filters' taps and other tables. Only constants call these, so they run when the
// program is built, and the floats in them never touch a sample.
import math { pi }
import ./signal { Within }

pub fn tabulate<T: Copy, n>(item_at: fn(Size) -> T) -> [T; n] {
  require n > 0

  var items = [item_at(0); n]
  for k in 1..n { items[k] = item_at(k) }
  items
}

// A Kaiser window, at `offset` taps from the middle of a filter that reaches `reach` taps each way.
// A larger `shape` gives deeper stop bands and softer edges.
pub fn window(offset: F64, reach: F64, shape: F64) -> F64 {
  if offset.abs() > reach { return 0.0 }
  bessel(shape * (1.0 - (offset / reach).powi(2)).sqrt()) / bessel(shape)
}

// The modified Bessel function of order zero, by its power series.
fn bessel(x: F64) -> F64 {
  var sum = 1.0, term = 1.0
  for k in 1..30 {
    term *= (x / (2.0 * F64(k))).powi(2)
    sum += term
  }

  sum
}

// The ideal Hilbert transformer's tap at an odd offset. Those at even offsets are zero.
pub fn hilbert(offset: F64) -> F64 { 2.0 / (pi * offset) }

// The ideal low-pass filter's tap, for a cutoff that's given as a fraction of the sample rate.
pub fn low_pass(offset: F64, cutoff: F64) -> F64 {
  if offset == 0.0 { 2.0 * cutoff } else { (2.0 * pi * cutoff * offset).sin() / (pi * offset) }
}

// Rounds to a fixed-point number with that many bits after the point.
pub fn fixed_point(value: F64, bits: Size) -> i32 {
  scaled = (value * F64(2.0).powi(bits)).round().to_int() else panic("the formulas are finite")
  i32.of(scaled) else panic("a tap fits in 32 bits")
}

// A tap that's too large for 16 bits is split in two, as major * 2^minor_bits + minor.
pub type Part = whole | major | minor
pub const minor_bits = 7

pub type Taps<most, count> = [[Within<most>; 2]; count]

pub fn Part.of<most>(self, tap: i32) -> Within<most> {
  major = (Int(tap) + (1 << (minor_bits - 1))) >> minor_bits
  part = match self {
    :whole => Int(tap)
    :major => major
    :minor => Int(tap) - major * (1 << minor_bits)
  }

  Within<most>.of(part) else panic("a tap is within its run's limit")
}

expect Part.major.of<600>(-70_001) == -547 and Part.minor.of<600>(-70_001) == 15
expect window(0.0, 5.0, 8.0) == 1.0 and window(6.0, 5.0, 8.0) == 0.0
expect (bessel(1.0) - 1.2660658778).abs() < 1e-9
expect fixed_point(-0.75, 4) == -12
