import random
import ./exact
import ./tones

// Item n of the pair belongs to `samples[n + reach]`.
fn pair_of(samples: [i16]) -> (List<i16>, List<Int>) {
  var transformer = Transformer(), in_phase = List<i16>(), quadrature = List<Int>()
  for block in (samples + List.filled(2 * block_size, i16(0))).chunks(block_size) {
    if block.size < block_size { break }
    transformer.transform(block)
    in_phase.extend(transformer.in_phase())
    for value in transformer.quadrature { quadrature.push(value) }
  }

  (from, to) = (delay + reach, delay + samples.size - reach)
  (copy in_phase[from..to], copy quadrature[from..to])
}

test "a cosine gains its sine, to within a thousandth" {
  for hertz in 15_000..=177_000 by 1000 {
    samples = tones.cosine(hertz, 32_000.0, 100)
    (in_phase, quadrature) = pair_of(samples)
    for n in 0..in_phase.size {
      sine = 32_000.0 * tones.angle_at(F64(hertz), n + reach, 384_000).sin()
      expect in_phase[n] == samples[n + reach]
      expect (F64(quadrature[n]) / 16.0 - sine).abs() <= 32.0
    }
  }
}

test "the input that pushes every tap the same way gives the exact sum" {
  samples = List.filled_by(2 * reach + 1, n => if n < reach { i16(32_767) } else { i16(-32_768) })
  (_, quadrature) = pair_of(samples)
  earlier_taps = List.filled_by(16, k => Int(tap_at(2 * k - reach)))
  expect quadrature[0] == (earlier_taps.sum() * 65_535) >> 10
  expect quadrature[0] > 2 * 16 * 32_767
}

test "noise gives exactly the slow version's pair, from block to block" (seed: u32) {
  var rng = random.new(seed)
  samples = List.filled_by(2500, _ => i16.wrap(rng.next()))
  expect pair_of(samples).1 == exact.quadrature(samples.map(sample => Int(sample)))
}
