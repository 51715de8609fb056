import ./signal

// Whether `rotate` lands where trigonometry says. The last round leaves up to 2^-16 radians, and
// each round may drop a fraction.
fn rotates_well(x: Input, y: Input, angle: Phase) -> Bool {
  radians = F64(angle) / F64(1 << 32) * tau
  exact_x = gain * (F64(x) * radians.cos() - F64(y) * radians.sin())
  exact_y = gain * (F64(x) * radians.sin() + F64(y) * radians.cos())
  (found_x, found_y) = rotate(x, y, angle)
  error = (F64(found_x) - exact_x).hypot(F64(found_y) - exact_y)
  error <= exact_x.hypot(exact_y) / 65536.0 + F64(rounds)
}

test "a rotation agrees with trigonometry" (x: Input, y: Input, angle: Phase) {
  expect rotates_well(x, y, angle)
}

test "the largest points turn well all the way around, and on both sides of each eighth" {
  for (x, y) in [(1 << 21, 1 << 21), (-(1 << 21), 1 << 21), (-(1 << 21), 0)] {
    for part in 0..256 {
      for offset in -1..=1 {
        expect rotates_well(i32(x), i32(y), u32.wrap((part << 24) + offset))
      }
    }
  }
}

test "a tone at the oscillator's own frequency stands still" {
  // At a quarter of the sample rate, the tone's point visits the four axes in turn.
  in_phase: [i16; 4] = [0, -6250, 0, 6250]
  quadrature: [Input; 4] = [100_000, 0, -100_000, 0]
  var real: [Output; 4] = [0; 4], imaginary: [Output; 4] = [0; 4]
  shift_down(in_phase, quadrature, 1 << 30, signal.phase_step(96_000), edit real, edit imaginary)
  for n in 0..4 {
    expect (real[n] - 116_443).abs() <= 16 and imaginary[n].abs() <= 16
  }
}
