// The coarse filter is a short low-pass, which works out one sample in 8 of the mixer's output.
//
// Its sums are exact, but are made of 16-bit products, since one instruction adds up 32 of those.
// So the large taps are split in two, as the mixer's samples are.
must only panic explicitly

part proofs/coarse

import ./design { Taps, minor_bits }
import ./mixer { Mixed }
import ./oscillator { has_bit }
import ./products { fits, slid, slide }
import ./rotation { Point, point }
import ./signal { Sum, Within, audio_block_size, audio_rate, block_size, meadow_rate }
import ./weighting { first_passes, pass_sum, weighted }

pub const reach = 47
pub const stride = 8

const tap_bits = 20

// The first tap is a zero, which makes a whole number of pairs.
fn tap_at(index: Int) -> i32 {
  offset = F64(index) - F64(reach + 1)
  ideal = design.low_pass(offset, F64(audio_rate) / F64(meadow_rate))
  design.fixed_point(ideal * design.window(offset, F64(reach), 8.0) / mixer.growth, tap_bits)
}

pub const tap_count = 2 * (reach + 1)

// The taps in their own order, for claims.
pub const plain_taps: [i32; tap_count] = design.tabulate(k => tap_at(k))

// The output for the samples that are under the taps.
pub spec fn output_for(samples: [Point]) -> Point {
  point(
    weighted(plain_taps, samples.map(sample => sample.x)) >> tap_bits,
    weighted(plain_taps, samples.map(sample => sample.y)) >> tap_bits,
  )
}

// The 48 pairs of taps, in runs whose types show that the sums fit. The outer ones stay whole, and
// those in the middle each have a major and a minor part.
const first_taps: Run<654, 2> = run_from(0, :whole)
const early_taps: Run<2549, 1> = run_from(8, :whole)
const major_taps: Run<880, 6> = run_from(12, :major)
const minor_taps: Run<64, 6> = run_from(12, :minor)
const late_taps: Run<2549, 1> = run_from(36, :whole)
const last_taps: Run<654, 2> = run_from(40, :whole)

// Pairs that are 4 apart are kept together, since they can share their loads.
type Run<most, depth> = [Taps<most, depth>; 4]

fn run_from<most, depth>(first: u8, part: design.Part) -> Run<most, depth> {
  require depth > 0

  design.tabulate(offset => design.tabulate(k => {
    pair = Int(first) + offset % 4 + 4 * (k % depth)
    [part.of<most>(tap_at(2 * pair)), part.of<most>(tap_at(2 * pair + 1))]
  }))
}

pub type Sample = i32 where -(1 << 27) <= it <= 1 << 27

// One block's output. Item n of `even` is its sample 2 n, and item n of `odd` the one after.
pub data Thinned {
  even: [Sample; audio_block_size] = [0; audio_block_size],
  odd: [Sample; audio_block_size] = [0; audio_block_size],
}

pub spec fn Thinned.at(self, n: Int) -> Int {
  require 0 <= n < 2 * audio_block_size

  if n % 2 == 0 { @even[n / 2] } else { @odd[n / 2] }
}

// A span is the input for 64 outputs. Its pairs of samples are dealt out to 16 piles in turn, so
// each lane of a vector that's read from a pile serves four outputs of its own.
const span_size = 64 * stride
const spans = block_size / span_size

// A pile begins with a vector from the block before.
const pile_size = 32 * (1 + spans)
type Piles<most> = [Within<most>; 16 * pile_size]

// A block's first output reaches back over this many samples of the block before.
pub const history = tap_count - stride

pub type Filter {
  low: [Piles<32_768>; 2] = [[0; 16 * pile_size]; 2],
  high: [Piles<mixer.highest>; 2] = [[0; 16 * pile_size]; 2],
  pub readonly real: Thinned = Thinned {},
  pub readonly imaginary: Thinned = Thinned {},
  loud_before: u32 = 0,  // Which of the last block's final three groups were loud.
  pub readonly recent: ProofOnly<List<Point>>,
}
  // The piles end in the last samples that it was given.
  claim @recent.size == history and @loud_before < 8
  claim ends_in(@low[0], @high[0], @loud_before != 0, @recent.map(sample => sample.x))
  claim ends_in(@low[1], @high[1], @loud_before != 0, @recent.map(sample => sample.y))

pub fn Filter.new() -> Filter {
  claim result.recent == rotation.silence(history)

  Filter { recent: proof_only(rotation.silence(history)) }
}

// The last block's output.
pub spec fn Filter.output(self) -> [Point] { points_of(@real, @imaginary) }

pub spec fn points_of(real: Thinned, imaginary: Thinned) -> [Point] {
  range_list(0, 2 * audio_block_size).map(n => point(real.at(n), imaginary.at(n)))
}

// Takes the next block. Output n belongs to the sample that's 40 before input 8 n.
pub simd fn Filter.thin(edit self, mixed: Mixed) {
  proved require mixed.is_marked()

  // Each output is the plain sum, however the samples are split and whichever parts are skipped.
  spec input = old @recent + mixed.points()
  claim every n in 0..block_size / stride {
    @output()[n] == output_for(input[stride * n..stride * n + tap_count])
  }

  claim @recent == input[block_size..]

  deal(mixed.real_low, edit @low[0])
  deal(mixed.imaginary_low, edit @low[1])

  // When the high parts are skipped, their piles already end in zeros.
  loud = (u64(mixed.loud_groups) << 3) | u64(@loud_before)
  @loud_before = mixed.loud_groups >> 29
  if loud != 0 {
    deal(mixed.real_high, edit @high[0])
    deal(mixed.imaginary_high, edit @high[1])
  }

  @recent = proof_only(input[block_size..])
  spec reals = input.map(sample => sample.x)
  spec imaginaries = input.map(sample => sample.y)
  proof piles_hold_input(
    old @low[0],
    old @high[0],
    @low[0],
    @high[0],
    mixed.real_low,
    mixed.real_high,
    old @loud_before,
    mixed.loud_groups,
    reals,
  )
  proof piles_hold_input(
    old @low[1],
    old @high[1],
    @low[1],
    @high[1],
    mixed.imaginary_low,
    mixed.imaginary_high,
    old @loud_before,
    mixed.loud_groups,
    imaginaries,
  )
  for span in 0..spans {
    // A span is 16 groups, and its taps reach into the three before.
    is_loud = (loud >> (16 * span)) & 0x7ffff != 0
    thin_span(@low[0], @high[0], is_loud, span, edit @real, proof_only(reals))
    thin_span(@low[1], @high[1], is_loud, span, edit @imaginary, proof_only(imaginaries))
  }

  prove every n in 0..block_size / stride {
    @output()[n] == output_for(input[stride * n..stride * n + tap_count])
  } by {
    output_is_plain(@real, @imaginary, input, n)
  }
}

simd fn thin_span(
  low: Piles<32_768>,
  high: Piles<mixer.highest>,
  is_loud: Bool,
  span: Size,
  edit output: Thinned,
  input: ProofOnly<List<Int>>,
) {
  require span < spans
  proved require input.size == history + block_size
  proved require hold_span(low, high, is_loud, span, input) and is_thinned(output, input, span)
  claim is_thinned(output, input, span + 1)

  // These are in units of 2^16.
  var sums: [Sum<1 << 30>; 64] = [0; 64]
  if is_loud {
    (major, minor) = weigh(high, span)
    for k in 0..64 { sums[k] = major[k] * (1 << minor_bits) + minor[k] }
  }

  (major, minor) = weigh(low, span)
  var samples: [Sample; 64] = [0; 64]
  for k in 0..64 {
    invariant every j in 0..k { samples[j] == thinned_at(input, output_of(span, j)) }

    proof parts_give_output(low, high, is_loud, span, input, k)
    low_sum = (major[k] + (minor[k] >> minor_bits)) >> (16 - minor_bits)
    samples[k] = (sums[k] + low_sum) >> (tap_bits - 16)
  }

  var even: [Sample; 32] = [0; 32], odd: [Sample; 32] = [0; 32]
  for k in 0..16 {
    (even[2 * k], even[2 * k + 1]) = (samples[k], samples[32 + k])
  }

  for k in 0..16 {
    (odd[2 * k], odd[2 * k + 1]) = (samples[16 + k], samples[48 + k])
  }

  for k in 0..32 { output.even[32 * span + k] = even[k] }
  for k in 0..32 { output.odd[32 * span + k] = odd[k] }
  prove every n in 0..64 { output.at(64 * span + n) == samples[n % 4 * 16 + n / 4] }
  prove every n in 64 * span..64 * span + 64 { output.at(n) == thinned_at(input, n) } by {
    prove output.at(64 * span + n % 64) == samples[n % 64 % 4 * 16 + n % 64 / 4]
  }
}

// Returns the sums with the taps' major parts, and with all the rest. Item 16 r + k is for the
// span's output 4 k + r.
inline fn weigh<most>(
  piles: Piles<most>,
  span: Size,
) -> ([Sum<most * 43_000>; 64], [Sum<most * 65_000>; 64]) {
  require span < spans
  claim every k in 0..64 {
    result.0[k] * (1 << minor_bits) + result.1[k]
      == weighted(plain_taps, under_taps(piles, span, k))
  } by {
    weighting.passes_take_all(plain_taps, under_taps(piles, span, k), 4, 12)
  }

  var outer = [i32(0); 64], major = [i32(0); 64], minor = [i32(0); 64]
  for offset in 0..4 {
    invariant fits(outer, 4 * most * (2 * 654 + 2549) * offset)
    invariant fits(major, 12 * most * 880 * offset)
    invariant fits(minor, 12 * most * 64 * offset)
    invariant every k in 0..64 {
      major[k] * (1 << minor_bits) + minor[k] + outer[k]
        == first_passes(plain_taps, under_taps(piles, span, k), offset, 4, 12)
    }

    window = window_of(piles, span, offset)
    prove every k in 0..64 {
      runs_sum(window, offset, k) == pass_sum(plain_taps, under_taps(piles, span, k), offset, 4, 12)
    } by {
      runs_make_a_pass(window, piles, span, offset, k)
    }

    size = 4 * most * (2 * 654 + 2549) * offset
    slide(edit outer, size, window, first_taps[offset])
    slide(edit outer, size + 4 * most * 654, window[32 * 2..], early_taps[offset])
    slide(edit major, 12 * most * 880 * offset, window[32 * 3..], major_taps[offset])
    slide(edit minor, 12 * most * 64 * offset, window[32 * 3..], minor_taps[offset])
    slide(edit outer, size + most * (4 * 654 + 2 * 2549), window[32 * 9..], late_taps[offset])
    slide(edit outer, size + most * (4 * 654 + 4 * 2549), window[32 * 10..], last_taps[offset])
  }

  var majors: [Sum<most * 43_000>; 64] = [0; 64], rest: [Sum<most * 65_000>; 64] = [0; 64]
  for k in 0..64 { (majors[k], rest[k]) = (major[k], outer[k] + minor[k]) }
  (majors, rest)
}

// The vectors of samples for one pair of taps, and for every fourth pair after it.
inline fn window_of<most>(piles: Piles<most>, span: Size, offset: Size) -> Window<most> {
  require span < spans, offset < 4
  claim is_window(result, piles, span, offset, 32 * 15)

  // The first tap reaches back 44 pairs, which is 3 lanes less 4 piles.
  var window: Window<most> = [0; 32 * 15]
  for row in 0..15 {
    start = (offset + 4 * ((row + 1) % 4)) * pile_size + 32 * span + 2 * (13 + (row + 1) / 4)
    for k in 0..32 {
      invariant is_window(window, piles, span, offset, 32 * row + k)

      proof row_is_in_a_pile(span, offset, row, k)
      window[32 * row + k] = piles[start + k]
    }
  }

  window
}

type Window<most> = [Within<most>; 32 * 15]

simd fn deal<most>(samples: [Within<most>; block_size], edit piles: Piles<most>) {
  claim is_dealt(piles, old piles, samples)

  for pile in 0..16 {
    invariant every at in 0..piles.size {
      piles[at]
        == (old piles)[if at < pile * pile_size and at % pile_size < 32 { at + 64 } else { at }]
    }

    for k in 0..32 {
      invariant every at in 0..piles.size {
        piles[at]
          == (old piles)[
            if at < pile * pile_size + k and at % pile_size < 32 { at + 64 } else { at }
          ]
      }

      piles[pile * pile_size + k] = piles[(pile + 1) * pile_size - 32 + k]
    }
  }

  for span in 0..spans {
    invariant every n in 0..span_size { dealt(piles, n) == dealt(old piles, block_size + n) }
    invariant every n in span_size..span_size * (span + 1) {
      dealt(piles, n) == samples[n - span_size]
    }

    var rows: Rows<most> = [[0; 32]; 16]
    for row in 0..16 {
      for k in 0..32 { rows[row][k] = samples[span * span_size + 32 * row + k] }
    }

    // Each pass puts the even pairs before the odd ones, and four passes sort them into 16 piles.
    for passes in 0..4 {
      invariant every at in 0..span_size {
        rows[at / 32][at % 32] == samples[span * span_size + zipped(at, passes)]
      }

      rows = unzipped(rows)
    }

    spec earlier = piles
    for pile in 0..16 {
      invariant has_rows(piles, earlier, rows, span, pile * pile_size)

      for k in 0..32 {
        invariant has_rows(piles, earlier, rows, span, pile * pile_size + 32 * (span + 1) + k)

        piles[pile * pile_size + 32 * (span + 1) + k] = rows[pile][k]
      }
    }

    prove every n in 0..span_size * (span + 1) { dealt(piles, n) == dealt(earlier, n) } by {
      four_passes_deal(n)
    }

    prove every n in span_size * (span + 1)..span_size * (span + 2) {
      dealt(piles, n) == samples[n - span_size]
    } by {
      four_passes_deal(n)
    }
  }
}

type Rows<most> = [[Within<most>; 32]; 16]

inline fn unzipped<most>(rows: Rows<most>) -> Rows<most> {
  claim is_unzipped(result, rows, span_size)

  var sorted = rows
  for row in 0..16 {
    (first, second) = (rows[row % 8 * 2], rows[row % 8 * 2 + 1])
    for k in 0..32 {
      invariant is_unzipped(sorted, rows, 32 * row + k)

      at = k / 2 * 4 + row / 8 * 2 + k % 2
      prove zip(32 * row + k) == row % 8 * 64 + at
      sorted[row][k] = if k < 16 { first[at] } else { second[at - 32] }
    }
  }

  sorted
}
