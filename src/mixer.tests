import math { tau }
import ./exact
import ./signal { Phase }

// Turns one point, in a group where all the others are at rest.
fn rotated(x: i16, y: Input, angle: Phase, lane: Size) -> (Int, Int) {
  var in_phase = [i16(0); group_size], quadrature: [Input; group_size] = [0; group_size]
  (in_phase[lane], quadrature[lane]) = (x, y)
  var directions = [u8(0); directions_size]
  quarters = oscillator.choose(angle, [0; group_size], edit directions).quarters
  (xs, ys) = rotate(in_phase, quadrature, quarters, directions)
  (xs[lane / 16][lane % 16], ys[lane / 16][lane % 16])
}

// Whether `rotate` lands where trigonometry says. The last round leaves up to 2^-16 radians, and
// each round may drop a fraction.
fn rotates_well(sample: i16, y: Input, angle: Phase) -> Bool {
  x = 16 * Int(sample)
  radians = F64(angle) / F64(1 << 32) * tau
  exact_x = growth * (F64(x) * radians.cos() - F64(y) * radians.sin())
  exact_y = growth * (F64(x) * radians.sin() + F64(y) * radians.cos())
  (found_x, found_y) = rotated(sample, y, angle, Int(angle % 31) + Int(y & 1))
  error = (F64(found_x) - exact_x).hypot(F64(found_y) - exact_y)
  error <= exact_x.hypot(exact_y) / 65536.0 + F64(rounds)
    and (found_x, found_y) == exact.rotate(x, y, angle)
}

test "a rotation agrees with trigonometry" (x: i16, y: Input, angle: Phase) {
  expect rotates_well(x, y, angle)
}

test "the largest points turn well all the way around, and on both sides of each eighth" {
  for (x, y) in [(32_767, 1 << 21), (-32_768, 1 << 21), (-32_768, 0), (0, -(1 << 21))] {
    for part in 0..256 {
      for offset in -1..=1 {
        expect rotates_well(i16(x), i32(y), u32.wrap((part << 24) + offset))
      }
    }
  }
}

test "a tone at the oscillator's own frequency stands still" {
  // At a quarter of the sample rate, the tone's point visits the four axes in turn.
  in_phase: [i16; block_size] = design.tabulate(n => [i16(0), -6250, 0, 6250][n % 4])
  quadrature: [Input; block_size] = design.tabulate(n => [i32(100_000), 0, -100_000, 0][n % 4])
  var mixer = Mixer(96_000, 1), mixed = Mixed {}
  mixer.shift_down(in_phase, quadrature, edit mixed)
  for n in 0..block_size {
    expect (65_536 * Int(mixed.real_high[n]) + mixed.real_low[n] - 116_443).abs() <= 16
    expect (65_536 * Int(mixed.imaginary_high[n]) + mixed.imaginary_low[n]).abs() <= 16
  }

  expect mixed.loud_groups == u32.max_value()
}

test "points on either side of the limits for 16 bits are shifted exactly" {
  (x, y) = each((1024, 20_000), (1025, 0), (-1024, -20_000), (-1025, 0), (0, 20_001), (0, -65_536))
  var in_phase = [i16(7); block_size], quadrature: [Input; block_size] = [-9; block_size]
  for n in 0..block_size by 97 { (in_phase[n], quadrature[n]) = (i16(x), i32(y)) }
  var mixer = Mixer(41_500, 0), mixed = Mixed {}
  mixer.shift_down(in_phase, quadrature, edit mixed)
  for n in 0..block_size {
    real = 65_536 * Int(mixed.real_high[n]) + mixed.real_low[n]
    imaginary = 65_536 * Int(mixed.imaginary_high[n]) + mixed.imaginary_low[n]
    angle = u32.wrap(-n * signal.phase_step(41_500))
    expect (real, imaginary) == exact.rotate(16 * Int(in_phase[n]), quadrature[n], angle)
  }
}
