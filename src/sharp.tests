import random
import ./blocks
import ./exact
import ./tones

// Returns both filters' response to a point that turns steadily, as the mixer's does for a tone.
fn response_at(hertz: Int) -> F64 {
  // Of two phases a quarter turn apart, one gives the height's cosine and the other its sine.
  first = first_sample(hertz, 0.0)
  second = first_sample(hertz, tau / 4.0)
  F64(first).hypot(F64(second)) / 16_000.0
}

fn first_sample(hertz: Int, phase: F64) -> Audio {
  height = 32_000.0 * 16.0 * mixer.growth
  size = 255 * coarse.stride + 96
  (real, imaginary) =
    blocks.thin(wave(hertz, phase, height, size), wave(hertz, phase - tau / 4.0, height, size))
  blocks.select_band(real, imaginary)[0]
}

fn wave(hertz: Int, phase: F64, height: F64, size: Size) -> List<Int> {
  List.filled_by(size, n => {
    design.fixed_point(height * (tones.angle_at(F64(hertz), n, 384_000) + phase).cos(), 0)
  })
}

test "the band is flat to within a thousandth" {
  for hertz in 1000..=11_000 by 125 { expect (response_at(hertz) - 1.0).abs() <= 0.001 }
}

test "everything below the dial, or 12 kHz and more above it, is 70 dB down" {
  // The steps are finest next to the band, where the ripples are tallest.
  for distance in 0..2000 by 25 {
    expect response_at(-distance) <= 0.000316 and response_at(12_000 + distance) <= 0.000316
  }

  for distance in 2000..186_000 by 1130 {
    expect response_at(-distance) <= 0.000316 and response_at(12_000 + distance) <= 0.000316
  }
}

fn check(real: [Int], imaginary: [Int]) {
  for boost in [1, 2, 3, 4, 7, 28, 32] {
    expect blocks.select_band(real, imaginary, boost) == exact.select_band(real, imaginary, boost)
  }
}

test "noise with loud bursts gives exactly the slow version's audio" (seed: u32) {
  var rng = random.new(seed)
  loud = [20_000, 1 << 20, 1 << 27][rng.below(3)]
  real = blocks.bursts(edit rng, 1536, 8000, loud)
  check(real, blocks.bursts(edit rng, real.size, 8000, loud))
}

test "so does the input that pushes every tap the same way" {
  height = each(16_383, -16_384, 1 << 27, -(1 << 27))
  real = List.filled_by(512, n => if n % 4 == 1 { 0 } else { height * tap_at(n % 256).sign() })
  check(real, List.filled_by(512, n => if n % 4 == 1 {
    height * tap_at(n % 256).sign()
  } else {
    0
  }))
}
