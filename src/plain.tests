// A plain detector to check the real one against. It works on the whole signal at once, in floats,
// with no windows, no CORDIC and no rounded taps, so nothing in it can wrap.
import ./textbook
import ./tones

// Returns a windowed filter's taps, from offset -reach to reach.
fn taps_of(reach: Int, width: Int, shape: F64, ideal: fn(Int) -> F64) -> List<F64> {
  List.filled_by(2 * reach + 1, k => {
    ideal(k - reach) * textbook.kaiser(k - reach, width, shape)
  })
}

// Filters the signal around one position. There's silence on both sides of it.
fn apply(taps: [F64], signal: [F64], middle: Int) -> F64 {
  var sum = 0.0
  for k, tap in taps {
    sum += tap * (signal.get(middle + k - taps.size / 2) else 0.0)
  }

  sum
}

// The oscillator is at angle zero `head_start` samples before the input begins.
pub fn detect(dial: Int, head_start: Int, samples: [i16]) -> List<F64> {
  hilbert = taps_of(31, 32, 7.0, k => textbook.hilbert(-k))
  coarse = taps_of(47, 47, 8.0, k => textbook.low_pass(k, 24_000, 384_000))
  sharp = taps_of(127, 127, 7.0, k => textbook.low_pass(k, 5500, 48_000))
  sharp_cosine = List.filled_by(255, k => sharp[k] * tones.angle_at(6.0, k - 127, 48).cos())
  sharp_sine = List.filled_by(255, k => sharp[k] * tones.angle_at(6.0, k - 127, 48).sin())

  margin = 160  // The first two filters spread the input this far, at most.
  silence = List.filled(margin, 0.0)
  input = silence + samples.map(sample => F64(sample)) + silence
  var real = List<F64>(), imaginary = List<F64>()
  for n, x in input {
    y = apply(hilbert, input, n)
    angle = tones.angle_at(F64(dial), n - margin + head_start, 384_000)
    real.push(x * angle.cos() + y * angle.sin())
    imaginary.push(y * angle.cos() - x * angle.sin())
  }

  thin_real = List.filled_by(input.size / 8, n => apply(coarse, real, 8 * n))
  thin_imaginary = List.filled_by(input.size / 8, n => apply(coarse, imaginary, 8 * n))
  List.filled_by((samples.size + 15) / 16, n => {
    middle = 2 * n + margin / 8
    (apply(sharp_cosine, thin_real, middle) + apply(sharp_sine, thin_imaginary, middle)) / 2.0
  })
}
