// The Hilbert transformer makes a quadrature pair from a real signal: the signal itself, and a copy
// in which every frequency lags by a quarter turn. It's accurate from 15 to 177 kHz.
must only panic explicitly

import ./design
import ./mixer
import ./products { fits }
import ./signal { block_size }
import ./weighting { first_passes, pass_sum, weighted }

pub const reach = 31  // How many samples it needs on each side of the one that it's working on.

pub const delay = 32  // How many samples late the pair is, which is a whole vector.

// With one more bit, the sum in `transform` could overflow its 32.
const tap_bits = 14

// The taps at offsets -31, -29 and so on, up to 31, in pairs. Those at even offsets are zero.
// Pairs that are four apart are kept together, since they can share their loads.
const taps: [[[i16; 2]; 4]; 4] = design.tabulate(offset => design.tabulate(k => {
  pair = offset % 4 + 4 * (k % 4)
  [tap_at(4 * pair - reach), tap_at(4 * pair + 2 - reach)]
}))

// How large a sum can be before each pair is applied, and after the last.
type Room = i32 where it >= 0
const room: [Room; 17] = design.tabulate(turn => room_before(turn % 17))

fn room_before(turn: Int) -> Room {
  require 0 <= turn <= 16

  var weight = 0
  for done in 0..turn {
    for tap in taps[done / 4][done % 4] { weight += Int(tap).abs() }
  }

  Room.of(32_768 * weight) else panic("the taps are small enough for 32 bits")
}

fn tap_at(offset: Int) -> i16 {
  weight = design.hilbert(-F64(offset)) * design.window(F64(offset), F64(reach + 1), 7.0)
  i16.of(design.fixed_point(weight, tap_bits)) else panic("no tap is over 1")
}

// The same taps in their own order, for claims.
pub const plain_taps: [i32; 32] = design.tabulate(k => tap_at(2 * (k % 32) - reach))

// The quadrature for the middle one of 63 samples.
pub spec fn output_for(samples: [i16]) -> Int {
  require samples.size == 2 * reach + 1

  weighted(plain_taps, every_second(samples)) >> (tap_bits - mixer.fraction_bits)
}

pub spec fn every_second(samples: [i16]) -> [Int] {
  require samples.size == 2 * reach + 1

  range_list(0, 32).map(k => Int(samples.get(2 * k) else 0))
}

pub const history = 3 * delay
const pair_count = block_size + 2 * delay

pub type Transformer {
  pub readonly window: [i16; history + block_size] = [0; history + block_size],
  // Each sample beside the next but one, so that one instruction can apply two taps.
  pairs: [i16; 2 * pair_count] = [0; 2 * pair_count],
  pub readonly quadrature: [mixer.Input; block_size] = [0; block_size],
}

pub fn Transformer.new() -> Transformer { Transformer {} }

// The samples that `quadrature` goes with.
pub fn Transformer.in_phase(self) -> [i16] {
  claim result.size == block_size

  @window[history - delay..history - delay + block_size]
}

// The samples that item n of the pair depends on.
pub spec fn around(window: [i16; history + block_size], n: Int) -> [i16] {
  require 0 <= n < block_size

  window[history - delay - reach + n..history - delay + reach + n + 1]
}

// Takes the next block, and works out its pair.
pub simd fn Transformer.transform(edit self, block: [i16]) {
  require block.size == block_size
  claim @window[..] == (old @window)[block_size..] + block
  claim every n in 0..block_size { @quadrature[n] == output_for(around(@window, n)) }

  for n in 0..history { @window[n] = @window[block_size + n] }
  for n in 0..block_size { @window[history + n] = block[n] }

  // Pair n + 4 is the first that item n needs.
  for start in 0..pair_count by 16 {
    invariant are_paired(@pairs, @window, start)

    var samples = [i16(0); 32], row = [i16(0); 32]
    for k in 0..32 { samples[k] = @window[start + 16 + k] }
    for k in 0..32 { row[k] = samples[13 + k / 2 + 2 * (k % 2)] }
    for k in 0..32 { @pairs[2 * start + k] = row[k] }
  }

  for start in 0..block_size by width {
    invariant every n in 0..start { @quadrature[n] == output_for(around(@window, n)) }

    pairs = @pairs[2 * (start + 4)..2 * (start + width + 64)]
    sums = weigh(pairs)
    prove every n in 0..width {
      under_taps(pairs, n) == every_second(around(@window, start + n))
    }

    for n in 0..width {
      @quadrature[start + n] = sums[n] >> (tap_bits - mixer.fraction_bits)
    }
  }
}

spec fn are_paired(
  pairs: [i16; 2 * pair_count],
  window: [i16; history + block_size],
  count: Int,
) -> Bool {
  every at in 0..2 * min(count, pair_count) { pairs[at] == window[29 + at / 2 + 2 * (at % 2)] }
}

// The samples that are under the taps, for sum n.
spec fn under_taps(pairs: [i16], n: Int) -> [Int] {
  range_list(0, 32).map(k => Int(pairs.get(2 * n + 8 * (k / 2) + k % 2) else 0))
}

// Eight vectors of sums grow side by side, since each product takes a few cycles.
const width = 128

inline fn weigh(pairs: [i16]) -> [i32; width] {
  require pairs.size == 2 * (width + 60)
  claim every n in 0..width { result[n] == weighted(plain_taps, under_taps(pairs, n)) } by {
    weighting.passes_take_all(plain_taps, under_taps(pairs, n), 4, 4)
  }

  var sums = [i32(0); width]
  for offset in 0..4 {
    // The sums grow by no more than the taps that have been applied allow.
    invariant fits(sums, room[4 * offset])
    invariant every n in 0..width {
      sums[n] == first_passes(plain_taps, under_taps(pairs, n), offset, 4, 4)
    }

    spec earlier = sums
    for k in 0..4 {
      invariant every n in 0..width {
        sums[n] == earlier[n] + pass_sum(plain_taps, under_taps(pairs, n), offset, 4, k)
      }

      prove taps[offset][k][0] == plain_taps[2 * (offset + 4 * k)]
        and taps[offset][k][1] == plain_taps[2 * (offset + 4 * k) + 1]
      at = 8 * offset + 32 * k
      apply(edit sums, 4 * offset + k, pairs[at..at + 2 * width], taps[offset][k])
    }
  }

  sums
}

// These sums only fit because most of the taps are small, so the limit follows each pair's own
// size.
inline fn apply(edit sums: [i32; width], turn: Size, samples: [i16], pair: [i16; 2]) {
  require samples.size == 2 * width
  proved require turn < 16 and fits(sums, room[turn])
  proved require room[turn] + 32_768 * (Int(pair[0]).abs() + Int(pair[1]).abs()) <= room[turn + 1]
  claim fits(sums, room[turn + 1])
  claim every k in 0..width {
    sums[k] == (old sums)[k] + samples[2 * k] * pair[0] + samples[2 * k + 1] * pair[1]
  }

  for k in 0..width {
    // Each sum moves from one limit to the next in turn.
    invariant every j in 0..k { -room[turn + 1] <= sums[j] <= room[turn + 1] }
    invariant every j in k..width { -room[turn] <= sums[j] <= room[turn] }

    sums[k] += i32(samples[2 * k]) * i32(pair[0]) + i32(samples[2 * k + 1]) * i32(pair[1])
  }
}
