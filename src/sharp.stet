// The sharp filter works out every second sample of the coarse one's output. Its taps are complex,
// so it can pass 1 to 11 kHz and stop the negative frequencies, which are the sounds below the
// dial.
must only panic explicitly

import math { tau }
import ./coarse
import ./design
import ./mixer
import ./signal { meadow_rate }

pub const band_low = 1000
pub const band_high = 11_000

// Each filter is an odd number of taps and a zero, which makes a whole number of vectors.
pub const sharp_size = 256
pub const sharp_reach = sharp_size / 2 - 1
pub const sharp_stride = signal.thinning / coarse.stride

const thinned_rate = meadow_rate / coarse.stride
const tap_bits = 20

// A tone comes out at half its height, which leaves room for the ringing of a sudden, loud call.
const volume = 0.5

type Tap = i32 where -(1 << 17) <= it <= 1 << 17
pub type Thinned = i32 where -(1 << 27) <= it <= 1 << 27

const real_taps: [Tap; sharp_size] = design.tabulate(k => sharp_tap(F64(k - sharp_reach), 0.0))

const imaginary_taps: [Tap; sharp_size] =
  design.tabulate(k => sharp_tap(F64(k - sharp_reach), 0.25))

fn to_tap(value: F64) -> Tap {
  Tap.of(design.fixed_point(value, tap_bits)) else panic("no tap is over an eighth")
}

// A low-pass that's moved up to the middle of the band, by a cosine that lags by `lag` turns.
fn sharp_tap(offset: F64, lag: F64) -> Tap {
  middle = F64(band_low + band_high) / 2.0
  cutoff = F64(band_high - band_low) / 2.0 + 500.0  // The edge is 1 kHz wide, outside the band.
  ideal = design.low_pass(offset, cutoff / F64(thinned_rate))
  carrier = (tau * (middle * offset / F64(thinned_rate) - lag)).cos()
  to_tap(volume * ideal * carrier * design.window(offset, F64(sharp_reach), 7.0))
}

// Item n of the audio belongs to `real[n * sharp_stride + sharp_reach]`.
pub simd fn select_band(real: [Thinned], imaginary: [Thinned], edit audio: [i16]) {
  require real.size == (audio.size - 1) * sharp_stride + sharp_size, imaginary.size == real.size

  shift = tap_bits + mixer.fraction_bits
  for n in 0..audio.size {
    var sum = 0
    for k in 0..sharp_size {
      at = n * sharp_stride + k
      sum += Int(real[at]) * Int(real_taps[k]) + Int(imaginary[at]) * Int(imaginary_taps[k])
    }

    audio[n] = limit((sum + (1 << (shift - 1))) >> shift)
  }
}

// No call is loud enough to need this, but a signal that's built to match the taps' signs is.
fn limit(level: Int) -> i16 {
  claim if -32_768 <= level <= 32_767 { result == level }
  claim if level > 32_767 { result == 32_767 }
  claim if level < -32_768 { result == -32_768 }

  i16(level.clamp(-32_768, 32_767))
}
