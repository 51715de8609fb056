// Sine waves. The bats' have 4,096 steps to a turn, and 16 bits after the point.
//
// A table of those is too large for a vector to look up. So a quarter turn is kept as 32 parabolas,
// and a bit for each step that makes up for their rounding. That gives exactly the table's values.
must only panic explicitly

import math { tau }
import ./design
import ./signal { Phase, Within }

// Each parabola has 32 steps. Its slope is in 512ths a step, and falls by `bend` from end to end.
data Parabola { start: u16, slope: Slope, bend: Bend }
type Slope = u16 where it >= 2000
type Bend = u16 where it <= 2000

const parabolas: [Parabola; 32] = design.tabulate(k => fit(k))
const starts: [u16; 32] = design.tabulate(k => parabolas[k % 32].start)
const slopes: [Slope; 32] = design.tabulate(k => parabolas[k % 32].slope)
const bends: [Bend; 32] = design.tabulate(k => parabolas[k % 32].bend)
const shortfalls: [u16; 64] = design.tabulate(k => shortfalls_from(16 * (k % 64)))

// From this step of a quarter on, the sine rounds to 1, which doesn't fit in 16 bits.
const peak = 1022

fn sine_at(step: Int) -> F64 { 65_536.0 * (tau * F64(step) / 4096.0).sin() }

pub inline fn high_half(a: u16, b: u16) -> u16 { u16((u32(a) * u32(b)) >> 16) }

inline fn rise(slope: Slope, bend: Bend, step: u16) -> u16 {
  along = (step & 31) << 11
  high_half(along, slope - high_half(along, bend)) >> 4
}

fn Parabola.shortfall(self, step: u16) -> Int {
  Int(design.fixed_point(sine_at(step), 0)) - @start - rise(@slope, @bend, step)
}

// Starts from the parabola through the ends and the middle, and nudges it until it's never over the
// table's value, nor more than 1 under.
fn fit(number: Int) -> Parabola {
  first = 32 * (number % 32)
  half = sine_at(first + 16) - sine_at(first)
  whole = sine_at(first + 32) - sine_at(first)
  bend = Bend.of(design.fixed_point(2.0 * half - whole, 5)) else panic("a sine bends gently")
  for lower in 0..2 {
    for nudge in -4..=4 {
      start = u16.of(Int(design.fixed_point(sine_at(first), 0)) - lower) else continue
      slope = Slope.of(Int(design.fixed_point(4.0 * half - whole, 4)) + nudge) else continue
      parabola = Parabola { start, slope, bend }
      var misses = 0
      for step in first..first + 32 {
        if u16.of(step) is some(at) and not 0 <= parabola.shortfall(at) <= 1 { misses += 1 }
      }

      if misses == 0 { return parabola }
    }
  }

  panic("one of these parabolas is close enough")
}

fn shortfalls_from(first: Int) -> u16 {
  require 0 <= first <= 1024 - 16

  var bits: u16 = 0
  for k in 0..16 {
    if parabolas[first / 32].shortfall(u16(first + k)) == 1 { bits |= u16(1) << k }
  }

  bits
}

// Which step of the first quarter has a sine of the same size, from the top 16 bits of a phase.
inline fn folded(angle: u16) -> u16 {
  in_half = (angle >> 4) & 2047
  min(in_half, 2048 - in_half)
}

// The sine at a step that's before the peak. Only those at the peak would reach the limit.
inline fn before_peak(step: u16) -> u16 {
  // Nothing is lost to the limit.
  claim if step < peak {
    result
      == starts[step / 32]
        + rise(slopes[step / 32], bends[step / 32], step)
        + ((shortfalls[step / 16] >> (step % 16)) & 1)
  }

  part = (step >> 5) & 31
  shortfall = (shortfalls[(step >> 4) & 63] >> (step & 15)) & 1
  starts[part].saturating_add(rise(slopes[part], bends[part], step) + shortfall)
}

pub type Height<most> = u16 where it <= most

// Returns a sample of a sine wave, from the top 16 bits of its phase. It's rounded toward zero.
pub inline fn wave<most>(angle: u16, height: Height<most>) -> Within<most> {
  claim before before_peak(step) { step < peak }
  claim -height <= result <= height

  step = folded(angle)
  size = i16(if step >= peak { height } else { high_half(before_peak(step), height) })
  if angle >= 1 << 15 { -size } else { size }
}

// The size of each term in a quarter turn's power series, in 32,768ths. Their signs alternate.
const series: [u16; 5] = design.tabulate(k => series_term(2 * k + 1))

fn series_term(power: Int) -> u16 {
  var term = 1.0
  for n in 1..=power { term *= tau / 4.0 / F64(n) }
  u16.of(design.fixed_point(term, 15)) else panic("no term is as large as 2")
}

// Like `wave`, but with no steps. Their own sound is only about 70 dB down, which the meadow's
// noise hides, and a lone tone doesn't.
pub inline fn smooth_wave(phase: Phase, height: Height<32_767>) -> i16 {
  (angle, in_quarter) = (u16(phase >> 16), u16.wrap(phase >> 14))
  x = if angle & (1 << 14) == 0 { in_quarter } else { ~in_quarter }
  square = high_half(x, x)
  var sum = series[4]
  for k in reverse 0..4 { sum = series[k] - high_half(square, sum) }
  size = i16(high_half(high_half(x, sum), 2 * height))
  if angle >= 1 << 15 { -size } else { size }
}

test "every step gives exactly the table's value" {
  for angle in 0..65_536 by 8 {
    sine = Int(design.fixed_point((tau * F64(angle / 16) / 4096.0).sin(), 16))
    step = folded(u16(angle))
    expect sine.abs() == if step >= peak { 65_536 } else { Int(before_peak(step)) }
    expect wave<32_767>(u16(angle), 32_767) == sine * 32_767 / 65_536
  }
}

test "a smooth wave is within 2 of the true one, all the way around" {
  for start in 0..1 << 32 by 1 << 14 {
    for phase in [start, start + (1 << 14) - 1] {
      sine = (tau * F64(phase) / F64(1 << 32)).sin()
      expect (F64(smooth_wave(u32(phase), 10_000)) - 10_000.0 * sine).abs() <= 2.0
    }
  }
}
