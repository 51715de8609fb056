// The sharp filter works out every second sample of the coarse one's output. Its taps are complex,
// so it can pass 1 to 11 kHz and stop the negative frequencies, which are the sounds below the
// dial.
//
// The middle of the band is an eighth of its sample rate. So each tap is real, or imaginary, or has
// two parts of the same size, and takes only one product. Like the coarse filter's, those are made
// of 16-bit parts.
must only panic explicitly

part proofs/sharp

import math { tau }
import ./coarse { Thinned }
import ./design { Taps, minor_bits }
import ./mixer
import ./products { fits, slid, slide }
import ./rotation { Point }
import ./signal { Audio, Boost, Gain, Sum, Within, audio_block_size, meadow_rate }
import ./weighting { first_passes, pass_sum, weighted }

pub const band_low = 1000
pub const band_high = 11_000

pub const reach = 127

const thinned_rate = meadow_rate / coarse.stride
const tap_bits = 20

// A tone comes out at half its height, which leaves room for the ringing of a sudden, loud call.
const volume = 0.5

// A low-pass that's moved up to the middle of the band. The taps take turns at the sum of a
// sample's real and imaginary parts, its imaginary part, their difference and its real part.
fn tap_at(index: Int) -> i32 {
  offset = F64(index) - F64(reach)
  lag = if index % 4 == 1 { 0.25 } else { 0.0 }
  middle = F64(band_low + band_high) / 2.0
  cutoff = F64(band_high - band_low) / 2.0 + 500.0  // The edge is 1 kHz wide, outside the band.
  ideal = design.low_pass(offset, cutoff / F64(thinned_rate))
  carrier = (tau * (middle * offset / F64(thinned_rate) - lag)).cos()
  design.fixed_point(volume * ideal * carrier * design.window(offset, F64(reach), 7.0), tap_bits)
}

// The last tap is a zero, which makes a whole number of pairs.
pub const tap_count = 2 * (reach + 1)

// The taps in their own order, for claims.
pub const plain_taps: [i32; tap_count] = design.tabulate(k => tap_at(k))

pub spec fn part_for(sample: Point, tap: Int) -> Int {
  match tap % 4 {
    0 => sample.x + sample.y
    1 => sample.y
    2 => sample.x - sample.y
    else => sample.x
  }
}

pub spec fn parts_for(samples: [Point]) -> [Int] {
  range_list(0, samples.size)
    .map(tap => if samples.get(tap) is some(sample) { part_for(sample, tap) } else { 0 })
}

// The output for the samples that are under the taps.
pub spec fn output_for(samples: [Point], boost: Boost) -> Int {
  sample_for(weighted(plain_taps, parts_for(samples)), boost)
}

// A sum is boosted, and then rounded.
spec fn sample_for(sum: Int, boost: Boost) -> Int {
  opaque
  bits = tap_bits + mixer.fraction_bits
  (boost * sum + (1 << (bits - 1))) >> bits
}

pub proof fn gain_multiplies(samples: [Point], boost: Boost, gain: Gain) {
  require gain * boost <= 32
  claim is_turned_up(output_for(samples, gain * boost), output_for(samples, boost), gain)
}

// Whether a sample is N times another, to within N / 2.
pub spec fn is_turned_up(louder: Int, usual: Int, gain: Gain) -> Bool {
  2 * (louder - gain * usual).abs() <= gain
}

// Of the 128 pairs of taps, the outer half stay whole, and the rest have a major and a minor part.
const largest_tap = 939
const first_taps: Run<largest_tap, 2> = run_from(0, :whole)
const major_taps: Run<largest_tap, 4> = run_from(32, :major)
const minor_taps: Run<64, 4> = run_from(32, :minor)
const last_taps: Run<largest_tap, 2> = run_from(96, :whole)

// Pairs that are 16 apart are kept together, since they can share their loads.
type Run<most, depth> = [Taps<most, depth>; 16]

fn run_from<most, depth>(first: u8, part: design.Part) -> Run<most, depth> {
  require depth > 0

  design.tabulate(offset => design.tabulate(k => {
    pair = Int(first) + offset % 16 + 16 * (k % depth)
    [part.of<most>(tap_at(2 * pair)), part.of<most>(tap_at(2 * pair + 1))]
  }))
}

// A sample is in two parts, as high * 2^15 + low.
const low_bits = 15
const lowest = 1 << (low_bits - 1)
const highest = 8192

// The pairs of samples for the even pairs of taps, and then those for the odd. Each list has two
// earlier blocks before the latest.
const history = 4 * audio_block_size
pub const list_size = history + 2 * audio_block_size
type Lists<most> = [Within<most>; 2 * list_size]

type Blocks = Int where 0 <= it <= 3

pub type Filter {
  low: Lists<lowest> = [0; 2 * list_size],
  high: Lists<highest> = [0; 2 * list_size],
  loud_for: Blocks = 0,  // After this many more blocks, the high parts are all zero.
  pub readonly recent: ProofOnly<List<Point>>,
}
  // The lists hold the last samples that it was given.
  claim @recent.size == list_size and hold(@low, @high, @recent, list_size)
  claim is_quiet(@high, 2 * audio_block_size * @loud_for, list_size)

pub fn Filter.new() -> Filter {
  claim result.recent == rotation.silence(list_size)

  Filter { recent: proof_only(rotation.silence(list_size)) }
}

// Takes the next block. Output n belongs to the sample that's 127 before input 2 n.
pub simd fn Filter.select_band(
  edit self,
  real: Thinned,
  imaginary: Thinned,
  boost: Boost,
) -> [Audio; audio_block_size] {
  // Each output is the plain sum, however the samples are split and whichever parts are skipped.
  spec input = (old @recent)[2 * audio_block_size..] + coarse.points_of(real, imaginary)
  claim every n in 0..audio_block_size {
    result[n] == output_for(input[2 * (n + 1)..2 * (n + 1) + tap_count], boost)
  }

  claim @recent == input

  @recent = proof_only(input)
  move_up(edit @low)
  if @loud_for > 0 { move_up(edit @high) }

  var any_high: i32 = 0
  for n in 0..audio_block_size {
    invariant hold(@low, @high, input, history + 2 * n)
    invariant any_high != 0
      or is_quiet(@high, 2 * audio_block_size * max(@loud_for - 1, 0), history + 2 * n)

    (sum_high, sum_low) = parts_of(real.even[n] + imaginary.even[n])
    (imaginary_high, imaginary_low) = parts_of(imaginary.odd[n])
    (difference_high, difference_low) = parts_of(real.even[n] - imaginary.even[n])
    (real_high, real_low) = parts_of(real.odd[n])
    (even, odd) = (history + 2 * n, list_size + history + 2 * n)
    (@low[even], @low[even + 1]) = (i16(sum_low), i16(imaginary_low))
    (@low[odd], @low[odd + 1]) = (i16(difference_low), i16(real_low))
    (@high[even], @high[even + 1]) = (i16(sum_high), i16(imaginary_high))
    (@high[odd], @high[odd + 1]) = (i16(difference_high), i16(real_high))
    prove if (any_high | (sum_high | imaginary_high | difference_high | real_high)) == 0 {
      any_high == 0
        and sum_high == 0
        and imaginary_high == 0
        and difference_high == 0
        and real_high == 0
    } by bits

    any_high |= sum_high | imaginary_high | difference_high | real_high
  }

  @loud_for = if any_high != 0 { 3 } else { max(@loud_for - 1, 0) }

  audio_of(@low, @high, @loud_for > 0, boost, proof_only(input))
}

inline fn audio_of(
  low: Lists<lowest>,
  high: Lists<highest>,
  is_loud: Bool,
  boost: Boost,
  input: ProofOnly<List<Point>>,
) -> [Audio; audio_block_size] {
  proved require input.size == list_size and hold(low, high, input, list_size)
  proved require is_loud or is_quiet(high, 0, list_size)
  claim every n in 0..audio_block_size {
    result[n] == output_for(input[2 * (n + 1)..2 * (n + 1) + tap_count], boost)
  } by {
    parts_give_sum(low, high, input, n)
  }

  var sums: [Total; audio_block_size] = [0; audio_block_size]
  (major, minor) = weigh(low)
  for n in 0..audio_block_size { sums[n] = joined(major[n], minor[n]) }

  if is_loud {
    (high_major, high_minor) = weigh(high)
    for n in 0..audio_block_size {
      proof sum_fits(low, high, n)
      sums[n] += joined(high_major[n], high_minor[n]) * (1 << low_bits)
    }
  }

  var audio: [Audio; audio_block_size] = [0; audio_block_size]
  for n in 0..audio_block_size { audio[n] = boosted(sums[n], boost) }
  audio
}

// Each tap times the sample that's under it, added up.
type Total = Int where -largest_sum <= it <= largest_sum
const largest_sum = 1 << 48

inline fn joined(major: i32, minor: i32) -> Int { Int(major) * (1 << minor_bits) + minor }

inline fn boosted(sum: Total, boost: Boost) -> Audio {
  claim result == sample_for(sum, boost)

  bits = tap_bits + mixer.fraction_bits
  i32((boost * sum + (1 << (bits - 1))) >> bits)
}

inline fn parts_of(sample: Sum<1 << 28>) -> (Sum<highest>, Sum<lowest>) {
  claim result.0 * (1 << low_bits) + result.1 == sample

  high = (sample + lowest) >> low_bits
  (high, sample - high * (1 << low_bits))
}

inline fn move_up<most>(edit lists: Lists<most>) {
  claim has_moved(lists, old lists, lists.size)

  for list in 0..2 {
    for start in 0..history by 32 {
      invariant has_moved(lists, old lists, list * list_size + start)

      var row: [Within<most>; 32] = [0; 32]
      for k in 0..32 {
        row[k] = lists[list * list_size + start + 2 * audio_block_size + k]
      }

      for k in 0..32 { lists[list * list_size + start + k] = row[k] }
    }
  }
}

type Sums<most> = [Sum<most>; audio_block_size]

// Returns the sums with the taps' major parts, and with all the rest.
simd fn weigh<most>(
  lists: Lists<most>,
) -> (Sums<most * 128 * largest_tap>, Sums<most * 128 * (largest_tap + 64)>) {
  claim every n in 0..audio_block_size {
    result.0[n] * (1 << minor_bits) + result.1[n] == weighted(plain_taps, under_taps(lists, n))
  } by {
    weighting.passes_take_all(plain_taps, under_taps(lists, n), 16, 8)
  }

  var outer = [i32(0); 64], major = [i32(0); 64], minor = [i32(0); 64]
  for offset in 0..16 {
    invariant fits(outer, 8 * most * largest_tap * offset)
    invariant fits(major, 8 * most * largest_tap * offset)

    // The minor parts are far smaller than the others.
    invariant fits(minor, 8 * most * 64 * offset)
    invariant every n in 0..64 {
      major[n] * (1 << minor_bits) + minor[n] + outer[n]
        == first_passes(plain_taps, under_taps(lists, n), offset, 16, 8)
    }

    start = offset % 2 * list_size + 2 * (offset + 1)
    window = lists[start..start + 32 * 11]
    prove every n in 0..64 {
      runs_sum(window, offset, n) == pass_sum(plain_taps, under_taps(lists, n), offset, 16, 8)
    } by {
      runs_make_a_pass(window, lists, offset, n)
    }

    size = 8 * most * largest_tap * offset
    slide(edit outer, size, window, first_taps[offset])
    slide(edit major, size, window[64..], major_taps[offset])
    slide(edit minor, 8 * most * 64 * offset, window[64..], minor_taps[offset])
    slide(edit outer, size + 4 * most * largest_tap, window[192..], last_taps[offset])
  }

  var majors: Sums<most * 128 * largest_tap> = [0; audio_block_size]
  var rest: Sums<most * 128 * (largest_tap + 64)> = [0; audio_block_size]
  for n in 0..audio_block_size { (majors[n], rest[n]) = (major[n], outer[n] + minor[n]) }
  (majors, rest)
}
