// The coarse filter is a short low-pass, which works out one sample in 8 of the mixer's output.
//
// Its sums are exact, but are made of 16-bit products, since one instruction adds up 32 of those.
// So the large taps are split in two, as the mixer's samples are.
must only panic explicitly

import ./design { Taps, minor_bits }
import ./mixer { Mixed }
import ./products { add, fits, zeros }
import ./signal { Sum, Within, audio_block_size, audio_rate, block_size, meadow_rate }

pub const reach = 47
pub const stride = 8

const tap_bits = 20

// The first tap is a zero, which makes a whole number of pairs.
fn tap_at(index: Int) -> i32 {
  offset = F64(index) - F64(reach + 1)
  ideal = design.low_pass(offset, F64(audio_rate) / F64(meadow_rate))
  design.fixed_point(ideal * design.window(offset, F64(reach), 8.0) / mixer.gain, tap_bits)
}

// The 48 pairs of taps, in runs whose types show that the sums fit. The outer ones stay whole, and
// those in the middle each have a major and a minor part.
const first_taps: Taps<654, 8> = run_from(0, :whole)
const early_taps: Taps<2549, 4> = run_from(8, :whole)
const major_taps: Taps<880, 24> = run_from(12, :major)
const minor_taps: Taps<64, 24> = run_from(12, :minor)
const late_taps: Taps<2549, 4> = run_from(36, :whole)
const last_taps: Taps<654, 8> = run_from(40, :whole)

fn run_from<most, count>(first: u8, part: design.Part) -> Taps<most, count> {
  require count > 0

  design.tabulate(k => {
    pair = Int(first) + k
    [part.of<most>(tap_at(2 * pair)), part.of<most>(tap_at(2 * pair + 1))]
  })
}

pub type Sample = i32 where -(1 << 27) <= it <= 1 << 27

// One block's output. Item n of `even` is its sample 2 n, and item n of `odd` the one after.
pub data Thinned {
  even: [Sample; audio_block_size] = [0; audio_block_size],
  odd: [Sample; audio_block_size] = [0; audio_block_size],
}

// Pairs of samples are dealt out to eight piles in turn. Each lane of a vector that's read from a
// pile then serves a different output. A pile begins with a vector from the block before.
const pile_size = 2 * (16 + audio_block_size)
type Piles<most> = [Within<most>; 8 * pile_size]

// A span is the input for one vector of each output.
const span_size = 16 * signal.thinning
const spans = block_size / span_size

pub type Filter {
  low: [Piles<32_768>; 2] = [[0; 8 * pile_size]; 2],
  high: [Piles<mixer.highest>; 2] = [[0; 8 * pile_size]; 2],
  pub readonly real: Thinned = Thinned {},
  pub readonly imaginary: Thinned = Thinned {},
  loud_before: u32 = 0,  // Which of the last block's final three groups were loud.
}

pub fn Filter.new() -> Filter { Filter {} }

// Takes the next block. Output n belongs to the sample that's 40 before input 8 n.
pub simd fn Filter.thin(edit self, mixed: Mixed) {
  deal(mixed.real_low, edit @low[0])
  deal(mixed.imaginary_low, edit @low[1])

  // When the high parts are skipped, their piles already end in zeros.
  loud = (u64(mixed.loud_groups) << 3) | u64(@loud_before)
  @loud_before = mixed.loud_groups >> 29
  if loud != 0 {
    deal(mixed.real_high, edit @high[0])
    deal(mixed.imaginary_high, edit @high[1])
  }

  for first in 0..audio_block_size by 16 {
    // A span is eight groups, and its taps reach into the three before.
    is_loud = (loud >> (first / 2)) & 0x7ff != 0
    thin_span(@low[0], @high[0], is_loud, first, edit @real)
    thin_span(@low[1], @high[1], is_loud, first, edit @imaginary)
  }
}

inline fn thin_span(
  low: Piles<32_768>,
  high: Piles<mixer.highest>,
  is_loud: Bool,
  first: Size,
  edit output: Thinned,
) {
  require first <= audio_block_size - 16

  // These are in units of 2^16.
  var sums: [Sum<1 << 30>; 32] = [0; 32]
  if is_loud {
    (major, minor) = weigh(high, first)
    for k in 0..32 { sums[k] = major[k] * (1 << minor_bits) + minor[k] }
  }

  (major, minor) = weigh(low, first)
  var samples: [Sample; 32] = [0; 32]
  for k in 0..32 {
    low_sum = (major[k] + (minor[k] >> minor_bits)) >> (16 - minor_bits)
    samples[k] = (sums[k] + low_sum) >> (tap_bits - 16)
  }

  for k in 0..16 { output.even[first + k] = samples[k] }
  for k in 0..16 { output.odd[first + k] = samples[16 + k] }
}

// The samples that a pair of taps meets, for 16 even outputs. The odd ones are four pairs further
// on.
inline fn samples_for<most>(piles: Piles<most>, first: Size, pair: Size) -> [Within<most>] {
  at = (pair + 4) % 8 * pile_size + 2 * (first + 10 + (pair + 4) / 8)
  piles[at..at + 32]
}

// Returns the sums with the taps' major parts, and with all the rest. The even outputs come first.
simd fn weigh<most>(
  piles: Piles<most>,
  first: Size,
) -> ([Sum<most * 43_000>; 32], [Sum<most * 65_000>; 32]) {
  require first <= audio_block_size - 16

  var even_before = zeros, odd_before = zeros, even_after = zeros, odd_after = zeros
  for k in 0..8 {
    invariant fits(even_before, 2 * most * 654 * k) and fits(odd_before, 2 * most * 654 * k)
    invariant fits(even_after, 2 * most * 654 * k) and fits(odd_after, 2 * most * 654 * k)

    size = 2 * most * 654 * k
    add(edit even_before, size, samples_for(piles, first, k), first_taps[k])
    add(edit odd_before, size, samples_for(piles, first, 4 + k), first_taps[k])
    add(edit even_after, size, samples_for(piles, first, 40 + k), last_taps[k])
    add(edit odd_after, size, samples_for(piles, first, 44 + k), last_taps[k])
  }

  for k in 0..4 {
    invariant fits(even_before, 2 * most * (5232 + 2549 * k))
      and fits(odd_before, 2 * most * (5232 + 2549 * k))
    invariant fits(even_after, 2 * most * (5232 + 2549 * k))
      and fits(odd_after, 2 * most * (5232 + 2549 * k))

    size = 2 * most * (5232 + 2549 * k)
    add(edit even_before, size, samples_for(piles, first, 8 + k), early_taps[k])
    add(edit odd_before, size, samples_for(piles, first, 12 + k), early_taps[k])
    add(edit even_after, size, samples_for(piles, first, 36 + k), late_taps[k])
    add(edit odd_after, size, samples_for(piles, first, 40 + k), late_taps[k])
  }

  var even_minor = zeros, odd_minor = zeros, even_major = zeros, odd_major = zeros
  for k in 0..24 {
    invariant fits(even_minor, 2 * most * 64 * k) and fits(odd_minor, 2 * most * 64 * k)
    invariant fits(even_major, 2 * most * 880 * k) and fits(odd_major, 2 * most * 880 * k)

    add(edit even_minor, 2 * most * 64 * k, samples_for(piles, first, 12 + k), minor_taps[k])
    add(edit odd_minor, 2 * most * 64 * k, samples_for(piles, first, 16 + k), minor_taps[k])
    add(edit even_major, 2 * most * 880 * k, samples_for(piles, first, 12 + k), major_taps[k])
    add(edit odd_major, 2 * most * 880 * k, samples_for(piles, first, 16 + k), major_taps[k])
  }

  var major: [Sum<most * 43_000>; 32] = [0; 32], minor: [Sum<most * 65_000>; 32] = [0; 32]
  for k in 0..16 { major[k] = even_major[k] }
  for k in 0..16 { major[16 + k] = odd_major[k] }
  for k in 0..16 { minor[k] = even_before[k] + even_minor[k] + even_after[k] }
  for k in 0..16 { minor[16 + k] = odd_before[k] + odd_minor[k] + odd_after[k] }
  (major, minor)
}

inline fn deal<most>(samples: [Within<most>; block_size], edit piles: Piles<most>) {
  for pile in 0..8 {
    for k in 0..32 {
      piles[pile * pile_size + k] = piles[(pile + 1) * pile_size - 32 + k]
    }
  }

  for span in 0..spans {
    var rows: [[Within<most>; 32]; 8] = [[0; 32]; 8]
    for row in 0..8 {
      for k in 0..32 { rows[row][k] = samples[span * span_size + 32 * row + k] }
    }

    // Each pass puts the even pairs before the odd ones, and three passes sort them into eight
    // piles.
    for _ in 0..3 { rows = unzipped(rows) }
    for pile in 0..8 {
      for k in 0..32 {
        piles[pile * pile_size + 32 * (span + 1) + k] = rows[pile][k]
      }
    }
  }
}

inline fn unzipped<T: Plain>(rows: [[T; 32]; 8]) -> [[T; 32]; 8] {
  var sorted = rows
  for row in 0..8 {
    (first, second) = (rows[row % 4 * 2], rows[row % 4 * 2 + 1])
    for k in 0..32 {
      at = k / 2 * 4 + row / 4 * 2 + k % 2
      sorted[row][k] = if k < 16 { first[at] } else { second[at - 32] }
    }
  }

  sorted
}
