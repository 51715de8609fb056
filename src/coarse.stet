// The coarse filter is a short low-pass, which works out one sample in 8 of the mixer's output.
//
// Its sums are exact, but are made of 16-bit products, since one instruction adds up 32 of those.
// So the large taps are split in two, as the mixer's samples are.
must only panic explicitly

import ./design { Taps, minor_bits }
import ./mixer { Mixed }
import ./products { fits, slide }
import ./signal { Sum, Within, audio_block_size, audio_rate, block_size, meadow_rate }

pub const reach = 47
pub const stride = 8

const tap_bits = 20

// The first tap is a zero, which makes a whole number of pairs.
fn tap_at(index: Int) -> i32 {
  offset = F64(index) - F64(reach + 1)
  ideal = design.low_pass(offset, F64(audio_rate) / F64(meadow_rate))
  design.fixed_point(ideal * design.window(offset, F64(reach), 8.0) / mixer.gain, tap_bits)
}

// The 48 pairs of taps, in runs whose types show that the sums fit. The outer ones stay whole, and
// those in the middle each have a major and a minor part.
const first_taps: Run<654, 2> = run_from(0, :whole)
const early_taps: Run<2549, 1> = run_from(8, :whole)
const major_taps: Run<880, 6> = run_from(12, :major)
const minor_taps: Run<64, 6> = run_from(12, :minor)
const late_taps: Run<2549, 1> = run_from(36, :whole)
const last_taps: Run<654, 2> = run_from(40, :whole)

// Pairs that are 4 apart are kept together, since they can share their loads.
type Run<most, depth> = [Taps<most, depth>; 4]

fn run_from<most, depth>(first: u8, part: design.Part) -> Run<most, depth> {
  require depth > 0

  design.tabulate(offset => design.tabulate(k => {
    pair = Int(first) + offset % 4 + 4 * (k % depth)
    [part.of<most>(tap_at(2 * pair)), part.of<most>(tap_at(2 * pair + 1))]
  }))
}

pub type Sample = i32 where -(1 << 27) <= it <= 1 << 27

// One block's output. Item n of `even` is its sample 2 n, and item n of `odd` the one after.
pub data Thinned {
  even: [Sample; audio_block_size] = [0; audio_block_size],
  odd: [Sample; audio_block_size] = [0; audio_block_size],
}

// A span is the input for 64 outputs. Its pairs of samples are dealt out to 16 piles in turn, so
// each lane of a vector that's read from a pile serves four outputs of its own.
const span_size = 64 * stride
const spans = block_size / span_size

// A pile begins with a vector from the block before.
const pile_size = 32 * (1 + spans)
type Piles<most> = [Within<most>; 16 * pile_size]

pub type Filter {
  low: [Piles<32_768>; 2] = [[0; 16 * pile_size]; 2],
  high: [Piles<mixer.highest>; 2] = [[0; 16 * pile_size]; 2],
  pub readonly real: Thinned = Thinned {},
  pub readonly imaginary: Thinned = Thinned {},
  loud_before: u32 = 0,  // Which of the last block's final three groups were loud.
}

pub fn Filter.new() -> Filter { Filter {} }

// Takes the next block. Output n belongs to the sample that's 40 before input 8 n.
pub simd fn Filter.thin(edit self, mixed: Mixed) {
  deal(mixed.real_low, edit @low[0])
  deal(mixed.imaginary_low, edit @low[1])

  // When the high parts are skipped, their piles already end in zeros.
  loud = (u64(mixed.loud_groups) << 3) | u64(@loud_before)
  @loud_before = mixed.loud_groups >> 29
  if loud != 0 {
    deal(mixed.real_high, edit @high[0])
    deal(mixed.imaginary_high, edit @high[1])
  }

  for span in 0..spans {
    // A span is 16 groups, and its taps reach into the three before.
    is_loud = (loud >> (16 * span)) & 0x7ffff != 0
    thin_span(@low[0], @high[0], is_loud, span, edit @real)
    thin_span(@low[1], @high[1], is_loud, span, edit @imaginary)
  }
}

simd fn thin_span(
  low: Piles<32_768>,
  high: Piles<mixer.highest>,
  is_loud: Bool,
  span: Size,
  edit output: Thinned,
) {
  require span < spans

  // These are in units of 2^16.
  var sums: [Sum<1 << 30>; 64] = [0; 64]
  if is_loud {
    (major, minor) = weigh(high, span)
    for k in 0..64 { sums[k] = major[k] * (1 << minor_bits) + minor[k] }
  }

  (major, minor) = weigh(low, span)
  var samples: [Sample; 64] = [0; 64]
  for k in 0..64 {
    low_sum = (major[k] + (minor[k] >> minor_bits)) >> (16 - minor_bits)
    samples[k] = (sums[k] + low_sum) >> (tap_bits - 16)
  }

  var even: [Sample; 32] = [0; 32], odd: [Sample; 32] = [0; 32]
  for k in 0..16 {
    (even[2 * k], even[2 * k + 1]) = (samples[k], samples[32 + k])
  }

  for k in 0..16 {
    (odd[2 * k], odd[2 * k + 1]) = (samples[16 + k], samples[48 + k])
  }

  for k in 0..32 { output.even[32 * span + k] = even[k] }
  for k in 0..32 { output.odd[32 * span + k] = odd[k] }
}

// Returns the sums with the taps' major parts, and with all the rest. Item 16 r + k is for the
// span's output 4 k + r.
inline fn weigh<most>(
  piles: Piles<most>,
  span: Size,
) -> ([Sum<most * 43_000>; 64], [Sum<most * 65_000>; 64]) {
  require span < spans

  var outer = [i32(0); 64], major = [i32(0); 64], minor = [i32(0); 64]
  for offset in 0..4 {
    invariant fits(outer, 4 * most * (2 * 654 + 2549) * offset)
    invariant fits(major, 12 * most * 880 * offset)
    invariant fits(minor, 12 * most * 64 * offset)

    // The first tap reaches back 44 pairs, which is 3 lanes less 4 piles.
    var window: [Within<most>; 32 * 15] = [0; 32 * 15]
    for row in 0..15 {
      start = (offset + 4 * ((row + 1) % 4)) * pile_size + 32 * span + 2 * (13 + (row + 1) / 4)
      for k in 0..32 { window[32 * row + k] = piles[start + k] }
    }

    size = 4 * most * (2 * 654 + 2549) * offset
    slide(edit outer, size, window, first_taps[offset])
    slide(edit outer, size + 4 * most * 654, window[32 * 2..], early_taps[offset])
    slide(edit major, 12 * most * 880 * offset, window[32 * 3..], major_taps[offset])
    slide(edit minor, 12 * most * 64 * offset, window[32 * 3..], minor_taps[offset])
    slide(edit outer, size + most * (4 * 654 + 2 * 2549), window[32 * 9..], late_taps[offset])
    slide(edit outer, size + most * (4 * 654 + 4 * 2549), window[32 * 10..], last_taps[offset])
  }

  var majors: [Sum<most * 43_000>; 64] = [0; 64], rest: [Sum<most * 65_000>; 64] = [0; 64]
  for k in 0..64 { (majors[k], rest[k]) = (major[k], outer[k] + minor[k]) }
  (majors, rest)
}

simd fn deal<most>(samples: [Within<most>; block_size], edit piles: Piles<most>) {
  for pile in 0..16 {
    for k in 0..32 {
      piles[pile * pile_size + k] = piles[(pile + 1) * pile_size - 32 + k]
    }
  }

  for span in 0..spans {
    var rows: [[Within<most>; 32]; 16] = [[0; 32]; 16]
    for row in 0..16 {
      for k in 0..32 { rows[row][k] = samples[span * span_size + 32 * row + k] }
    }

    // Each pass puts the even pairs before the odd ones, and four passes sort them into 16 piles.
    for _ in 0..4 { rows = unzipped(rows) }
    for pile in 0..16 {
      for k in 0..32 {
        piles[pile * pile_size + 32 * (span + 1) + k] = rows[pile][k]
      }
    }
  }
}

inline fn unzipped<T: Plain>(rows: [[T; 32]; 16]) -> [[T; 32]; 16] {
  var sorted = rows
  for row in 0..16 {
    (first, second) = (rows[row % 8 * 2], rows[row % 8 * 2 + 1])
    for k in 0..32 {
      at = k / 2 * 4 + row / 8 * 2 + k % 2
      sorted[row][k] = if k < 16 { first[at] } else { second[at - 32] }
    }
  }

  sorted
}
