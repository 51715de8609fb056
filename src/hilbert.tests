import ./tones

fn pair_of(samples: [i16]) -> (List<mixer.Input>, List<mixer.Input>) {
  var in_phase: List<mixer.Input> = List.filled(samples.size - 2 * reach, 0)
  var quadrature = copy in_phase
  transform(samples, edit in_phase, edit quadrature)
  (in_phase, quadrature)
}

test "a cosine gains its sine, to within a thousandth" {
  for hertz in 15_000..=177_000 by 1000 {
    samples = tones.cosine(hertz, 32_000, 100)
    (in_phase, quadrature) = pair_of(samples)
    for n in 0..in_phase.size {
      sine = 32_000.0 * tones.angle_at(F64(hertz), n + reach, 384_000).sin()
      expect in_phase[n] == 16 * i32(samples[n + reach])
      expect (F64(quadrature[n]) / 16.0 - sine).abs() <= 32.0
    }
  }
}

test "the input that pushes every tap the same way gives the exact sum" {
  samples = List.filled_by(2 * reach + 1, n => if n < reach { i16(32_767) } else { i16(-32_768) })
  (_, quadrature) = pair_of(samples)
  expect quadrature[0] == (taps.sum(tap => Int(tap)) * 65_535) >> 10
  expect quadrature[0] > 2 * 16 * 32_767
}
