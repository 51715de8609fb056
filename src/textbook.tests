// The slow models' own formulas. They share no code with design.stet, and get their answers another
// way where there is one, so that one slip can't change both a filter and what it's compared with.
import math { pi }

// Rounds to a fixed-point number with that many bits after the point. A half goes away from zero.
pub fn rounded(value: F64, bits: Size) -> Int {
  size = (value.abs() * F64(1 << bits) + 0.5).floor().to_int() else panic("the value is finite")
  if value < 0.0 { -size } else { size }
}

// The modified Bessel function of order zero is the mean of e^(x cos t), over half a turn.
fn bessel(x: F64) -> F64 {
  var sum = 0.0
  for k in 0..32 { sum += (x * (pi * (F64(k) + 0.5) / 32.0).cos()).exp() }
  sum / 32.0
}

// A Kaiser window that ends `width` taps from its middle.
pub fn kaiser(offset: Int, width: Int, shape: F64) -> F64 {
  bessel(shape * F64(width * width - offset * offset).sqrt() / F64(width)) / bessel(shape)
}

// The ideal Hilbert transformer's response, `offset` samples after a click.
pub fn hilbert(offset: Int) -> F64 {
  if offset == 0 { 0.0 } else { (1.0 - (pi * F64(offset)).cos()) / (pi * F64(offset)) }
}

// The same for an ideal low-pass filter. Its cutoff and its sample rate are in hertz.
pub fn low_pass(offset: Int, cutoff: Int, rate: Int) -> F64 {
  passed = F64(2 * cutoff) / F64(rate)
  angle = pi * passed * F64(offset)
  if offset == 0 { passed } else { passed * angle.sin() / angle }
}

test "the formulas give the values in published tables" {
  expect (bessel(7.0) - 168.593_908_51).abs() < 1e-7 and (bessel(8.0) - 427.564_115_72).abs() < 1e-7
  expect (kaiser(3, 5, 5.0) - 11.301_921_952 / 27.239_871_824).abs() < 1e-9
  expect (hilbert(-3) + 0.212_206_591).abs() < 1e-9 and hilbert(2) == 0.0
  expect (low_pass(1, 1, 4) - 0.318_309_886).abs() < 1e-9 and low_pass(0, 1, 4) == 0.5
  expect rounded(-0.625, 2) == -3 and rounded(0.6, 2) == 2
}
