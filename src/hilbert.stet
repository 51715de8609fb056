// The Hilbert transformer makes a quadrature pair from a real signal: the signal itself, and a copy
// in which every frequency lags by a quarter turn. It's accurate from 15 to 177 kHz.
must only panic explicitly

import ./design
import ./mixer

pub const reach = 31  // How many samples it needs on each side of the one that it's working on.

// The pair keeps this many bits after the point, so that the mixer's rounding isn't heard.
pub const fraction_bits = 4

// With one more bit, the sum in `transform` could overflow its 32.
const tap_bits = 14

// The taps at offsets 1, 3, 5 and so on. Those on the other side are their negatives.
const taps: [i32; 16] = design.tabulate(k => tap_at(2.0 * F64(k) + 1.0))

fn tap_at(offset: F64) -> i32 {
  design.fixed_point(design.hilbert(offset) * design.window(offset, F64(reach + 1), 7.0), tap_bits)
}

// Item n of the pair belongs to `samples[n + reach]`.
pub simd fn transform(
  samples: [i16],
  edit in_phase: [mixer.Input],
  edit quadrature: [mixer.Input],
) {
  require samples.size == in_phase.size + 2 * reach, quadrature.size == in_phase.size

  for n in 0..in_phase.size {
    middle = n + reach
    var sum: i32 = 0
    for k in 0..16 {
      offset = 2 * k + 1
      sum += taps[k] * (i32(samples[middle - offset]) - i32(samples[middle + offset]))
    }

    in_phase[n] = i32(samples[middle]) * (1 << fraction_bits)
    quadrature[n] = sum >> (tap_bits - fraction_bits)
  }
}
