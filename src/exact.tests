// The integer arithmetic of the detector and the trace, written the slow and obvious way: on the
// whole signal at once, a sample at a time, in 64 bits. The real ones have to give exactly these
// numbers.
import math { tau }
import ./textbook { hilbert, kaiser, low_pass, rounded }
import ./tones

const hilbert_taps: List<Int> =
  List.filled_by(63, k => { rounded(hilbert(31 - k) * kaiser(31 - k, 32, 7.0), 14) })

const angles: List<Int> = List.filled_by(16, k => rounded(F64(0.5).powi(k + 1).atan() / tau, 32))

fn stretch() -> F64 {
  var product = 1.0
  for k in 0..16 { product *= F64(0.5).powi(k + 1).hypot(1.0) }
  product
}

const coarse_taps: List<Int> = List.filled_by(95, k => {
  rounded(low_pass(k - 47, 24_000, 384_000) * kaiser(k - 47, 47, 8.0) / stretch(), 20)
})

fn sharp_taps(lag: F64) -> List<Int> {
  List.filled_by(255, k => {
    offset = k - 127
    carrier = (tau * (F64(offset) / 8.0 - lag)).cos()
    rounded(0.5 * low_pass(offset, 5500, 48_000) * carrier * kaiser(offset, 127, 7.0), 20)
  })
}

const real_taps: List<Int> = sharp_taps(0.0)
const imaginary_taps: List<Int> = sharp_taps(0.25)

fn apply(taps: [Int], signal: [Int], start: Int) -> Int {
  var sum = 0
  for k, weight in taps { sum += weight * signal[start + k] }
  sum
}

// Item n belongs to `samples[n + 31]`.
pub fn quadrature(samples: [Int]) -> List<Int> {
  List.filled_by(samples.size - 62, n => apply(hilbert_taps, samples, n) >> 10)
}

pub fn rotate(from_x: Int, from_y: Int, angle: u32) -> (Int, Int) {
  var x = from_x, y = from_y
  quarters = (Int(angle) + (1 << 29)) >> 30
  for _ in 0..quarters { (x, y) = (-y, x) }

  var left = Int(angle) - (quarters << 30)
  for k, turn in angles {
    sign = if left >= 0 { 1 } else { -1 }
    (x, y) = (x - sign * (y >> (k + 1)), y + sign * (x >> (k + 1)))
    left -= sign * turn
  }

  (x, y)
}

// Item n belongs to `mixed[8 * n + 47]`.
pub fn thin(mixed: [Int]) -> List<Int> {
  List.filled_by((mixed.size - 95) / 8 + 1, n => apply(coarse_taps, mixed, 8 * n) >> 20)
}

// Item n belongs to `real[2 * n + 127]`.
pub fn select_band(real: [Int], imaginary: [Int], boost: Int = 1) -> List<i32> {
  List.filled_by((real.size - 255) / 2 + 1, n => {
    sum = apply(real_taps, real, 2 * n) + apply(imaginary_taps, imaginary, 2 * n)
    i32((sum * boost + (1 << 23)) >> 24)
  })
}

pub fn detect(dial: Int, samples: [i16], boost: Int = 1) -> List<i32> {
  reach = 31 + 47 + 8 * 127
  input = List.filled(reach, 0) + samples.map(sample => Int(sample)) + List.filled(reach, 0)
  step = ((dial << 32) + 192_000) / 384_000
  var real = List<Int>(), imaginary = List<Int>()
  for n, lagging in quadrature(input) {
    (x, y) = rotate(16 * input[n + 31], lagging, u32.wrap(-n * step))
    real.push(x)
    imaginary.push(y)
  }

  select_band(thin(real), thin(imaginary), boost)
}

pub fn saved(audio: [i32]) -> List<i16> { audio.map(sample => i16(sample.clamp(-32_768, 32_767))) }

// A Hann window of 48 samples times a wave at the row's pitch, scaled to give a height times 2^16.
fn probe(row: Int, wave: fn(F64) -> F64) -> List<Int> {
  List.filled_by(48, n => {
    hann = tones.angle_at(0.5, n, 48).sin().powi(2)
    textbook.rounded(hann * wave(tones.angle_at(F64(row + 1), n, 24)) / 12.0, 16)
  })
}

// One row's mark, for a column's audio and the 23 samples before it.
pub fn mark(audio: [i32], row: Int) -> u8 {
  (cosines, sines) = (probe(row, F64.cos), probe(row, F64.sin))
  var height = 0
  for start in 0..750 by 25 {
    var x = 0, y = 0
    for n in 0..48 {
      x += Int(audio[start + n]) * cosines[n]
      y += Int(audio[start + n]) * sines[n]
    }

    height = max(height, ((x >> 16).pow(2) + (y >> 16).pow(2)).isqrt())
  }

  " .:+*#"[[46, 110, 350, 1100, 3000].count(least => height >= least)]
}
