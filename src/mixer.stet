// The mixer shifts a quadrature pair down in frequency, by turning each of its points backward
// through a growing angle. It turns them by CORDIC, which needs only shifts and additions.
must only panic explicitly

import math { tau }
import ./design
import ./signal { Phase }

// The pair keeps this many bits after the point, so that the mixer's rounding isn't heard. The
// quadrature comes with them already.
pub const fraction_bits = 4

pub type Input = i32 where -(1 << 21) <= it <= 1 << 21
pub type Output = i32 where -(1 << 23) <= it <= 1 << 23

const rounds = 16
const eighth_turn = 1 << 29

// Round k turns by the angle whose tangent is 2^-(k + 1). These add up to 55 degrees, which is
// enough for what's left after the nearest quarter turn.
const round_angles: [i32; rounds] = design.tabulate(k => round_angle(k))

// Each round also stretches the point a little. The filters make up for that.
pub const gain: F64 = total_stretch()

fn round_tangent(round: Size) -> F64 { F64(0.5).powi(round + 1) }

fn round_angle(round: Size) -> i32 {
  angle = round_tangent(round).atan() / tau * F64(1 << 32)
  i32(angle.round().to_int(0, eighth_turn) else panic("a round turns by less than 45 degrees"))
}

fn total_stretch() -> F64 {
  var stretch = 1.0
  for round in 0..rounds { stretch *= round_tangent(round).hypot(1.0) }
  stretch
}

// Turns the point counterclockwise, and stretches it by `gain`.
inline fn rotate(from_x: Input, from_y: Input, angle: Phase) -> (Output, Output) {
  // The top two bits give the nearest quarter turn, which takes only swaps and changes of sign.
  centered = angle +% eighth_turn
  has_quarter = (centered & (1 << 30)) != 0
  has_half = (centered & (1 << 31)) != 0
  var x: i32 = if has_quarter { -from_y } else { from_x }
  var y: i32 = if has_quarter { from_x } else { from_y }
  x = if has_half { -x } else { x }
  y = if has_half { -y } else { y }

  var left = i32(centered & ((1 << 30) - 1)) - eighth_turn
  for round in 0..rounds {
    is_short = left >= 0
    dx = y >> (round + 1)
    dy = x >> (round + 1)
    x = if is_short { x - dx } else { x + dx }
    y = if is_short { y + dy } else { y - dy }
    left = if is_short { left - round_angles[round] } else { left + round_angles[round] }
  }

  (x, y)
}

// Shifts the pair down by the frequency of an oscillator that begins at `start`.
pub simd fn shift_down(
  in_phase: [i16],
  quadrature: [Input],
  start: Phase,
  step: Phase,
  edit real: [Output],
  edit imaginary: [Output],
) {
  require quadrature.size == in_phase.size
  require real.size == in_phase.size, imaginary.size == in_phase.size

  var angle: Phase = 0 -% start
  for n in 0..in_phase.size {
    (x, y) = rotate(i32(in_phase[n]) * (1 << fraction_bits), quadrature[n], angle)
    real[n] = x
    imaginary[n] = y
    angle = angle -% step
  }
}
