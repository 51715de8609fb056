// The Hilbert transformer makes a quadrature pair from a real signal: the signal itself, and a copy
// in which every frequency lags by a quarter turn. It's accurate from 15 to 177 kHz.
must only panic explicitly

import ./design
import ./mixer
import ./signal { block_size }

pub const reach = 31  // How many samples it needs on each side of the one that it's working on.

pub const delay = 32  // How many samples late the pair is, which is a whole vector.

// With one more bit, the sum in `transform` could overflow its 32.
const tap_bits = 14

// The taps at offsets -31, -29 and so on, up to 31. Those at even offsets are zero.
const taps: [[i16; 2]; 16] =
  design.tabulate(k => [tap_at(4 * k - reach), tap_at(4 * k + 2 - reach)])

fn tap_at(offset: Int) -> i16 {
  weight = design.hilbert(-F64(offset)) * design.window(F64(offset), F64(reach + 1), 7.0)
  i16.of(design.fixed_point(weight, tap_bits)) else panic("no tap is over 1")
}

const history = 3 * delay
const pair_count = block_size + 2 * delay

pub type Transformer {
  window: [i16; history + block_size] = [0; history + block_size],
  // Each sample beside the next but one, so that one instruction can apply two taps.
  pairs: [i16; 2 * pair_count] = [0; 2 * pair_count],
  pub readonly quadrature: [mixer.Input; block_size] = [0; block_size],
}

pub fn Transformer.new() -> Transformer { Transformer {} }

// The samples that `quadrature` goes with.
pub fn Transformer.in_phase(self) -> [i16] {
  claim result.size == block_size

  @window[history - delay..history - delay + block_size]
}

// Takes the next block, and works out its pair.
pub simd fn Transformer.transform(edit self, block: [i16]) {
  require block.size == block_size

  for n in 0..history { @window[n] = @window[block_size + n] }
  for n in 0..block_size { @window[history + n] = block[n] }

  // Pair n + 4 is the first that item n needs.
  for start in 0..pair_count by 16 {
    var samples = [i16(0); 32], row = [i16(0); 32]
    for k in 0..32 { samples[k] = @window[start + 16 + k] }
    for k in 0..32 { row[k] = samples[13 + k / 2 + 2 * (k % 2)] }
    for k in 0..32 { @pairs[2 * start + k] = row[k] }
  }

  // Eight vectors at a time can share most of their loads.
  for start in 0..block_size by 128 {
    for n in 0..128 {
      var sum: i32 = 0
      for k in 0..16 {
        at = 2 * (start + n + 4 + 4 * k)
        sum += i32(@pairs[at]) * i32(taps[k][0]) + i32(@pairs[at + 1]) * i32(taps[k][1])
      }

      @quadrature[start + n] = sum >> (tap_bits - mixer.fraction_bits)
    }
  }
}
