// The sharp filter works out every second sample of the coarse one's output. Its taps are complex,
// so it can pass 1 to 11 kHz and stop the negative frequencies, which are the sounds below the
// dial.
//
// The middle of the band is an eighth of its sample rate. So each tap is real, or imaginary, or has
// two parts of the same size, and takes only one product. Like the coarse filter's, those are made
// of 16-bit parts.
must only panic explicitly

import math { tau }
import ./coarse { Thinned }
import ./design { Taps, minor_bits }
import ./mixer
import ./products { Row, add, fits, zeros }
import ./signal { Sum, Within, audio_block_size, meadow_rate }

pub const band_low = 1000
pub const band_high = 11_000

pub const reach = 127

const thinned_rate = meadow_rate / coarse.stride
const tap_bits = 20

// A tone comes out at half its height, which leaves room for the ringing of a sudden, loud call.
const volume = 0.5

// A low-pass that's moved up to the middle of the band. The taps take turns at the sum of a
// sample's real and imaginary parts, its imaginary part, their difference and its real part.
fn tap_at(index: Int) -> i32 {
  offset = F64(index) - F64(reach)
  lag = if index % 4 == 1 { 0.25 } else { 0.0 }
  middle = F64(band_low + band_high) / 2.0
  cutoff = F64(band_high - band_low) / 2.0 + 500.0  // The edge is 1 kHz wide, outside the band.
  ideal = design.low_pass(offset, cutoff / F64(thinned_rate))
  carrier = (tau * (middle * offset / F64(thinned_rate) - lag)).cos()
  design.fixed_point(volume * ideal * carrier * design.window(offset, F64(reach), 7.0), tap_bits)
}

// Of the 128 pairs of taps, the outer half stay whole, and the rest have a major and a minor part.
const largest_tap = 939
const first_taps: Taps<largest_tap, 32> = run_from(0, :whole)
const major_taps: Taps<largest_tap, 64> = run_from(32, :major)
const minor_taps: Taps<64, 64> = run_from(32, :minor)
const last_taps: Taps<largest_tap, 32> = run_from(96, :whole)

// Pairs that are 16 apart are kept together, since they can share their loads.
fn run_from<most, count>(first: u8, part: design.Part) -> Taps<most, count> {
  require count >= 16

  design.tabulate(k => {
    pair = Int(first) + k / (count / 16) + 16 * (k % (count / 16))
    [part.of<most>(tap_at(2 * pair)), part.of<most>(tap_at(2 * pair + 1))]
  })
}

// A sample is in two parts, as high * 2^15 + low.
const low_bits = 15
const lowest = 1 << (low_bits - 1)
const highest = 8192

// The pairs of samples for the even pairs of taps, and then those for the odd. Each list has two
// earlier blocks before the latest.
const history = 4 * audio_block_size
const list_size = history + 2 * audio_block_size
type Lists<most> = [Within<most>; 2 * list_size]

type Blocks = Int where 0 <= it <= 3

pub type Filter {
  low: Lists<lowest> = [0; 2 * list_size],
  high: Lists<highest> = [0; 2 * list_size],
  loud_for: Blocks = 0,  // After this many more blocks, the high parts are all zero.
}

pub fn Filter.new() -> Filter { Filter {} }

// Takes the next block. Output n belongs to the sample that's 127 before input 2 n.
pub simd fn Filter.select_band(
  edit self,
  real: Thinned,
  imaginary: Thinned,
) -> [i16; audio_block_size] {
  move_up(edit @low)
  if @loud_for > 0 { move_up(edit @high) }

  var any_high: i32 = 0
  for n in 0..audio_block_size {
    (sum_high, sum_low) = parts_of(real.even[n] + imaginary.even[n])
    (imaginary_high, imaginary_low) = parts_of(imaginary.odd[n])
    (difference_high, difference_low) = parts_of(real.even[n] - imaginary.even[n])
    (real_high, real_low) = parts_of(real.odd[n])
    (even, odd) = (history + 2 * n, list_size + history + 2 * n)
    (@low[even], @low[even + 1]) = (i16(sum_low), i16(imaginary_low))
    (@low[odd], @low[odd + 1]) = (i16(difference_low), i16(real_low))
    (@high[even], @high[even + 1]) = (i16(sum_high), i16(imaginary_high))
    (@high[odd], @high[odd + 1]) = (i16(difference_high), i16(real_high))
    any_high |= sum_high | imaginary_high | difference_high | real_high
  }

  @loud_for = if any_high != 0 { 3 } else { max(@loud_for - 1, 0) }

  // These are in units of 2^15, and then of 2^22.
  var sums: [Sum<1 << 23>; audio_block_size] = [0; audio_block_size]
  var levels: [Sum<1 << 30>; audio_block_size] = [0; audio_block_size]
  (major, minor) = weigh(@low)
  for n in 0..audio_block_size {
    sums[n] = (major[n] + (minor[n] >> minor_bits)) >> (low_bits - minor_bits)
    levels[n] = sums[n] >> minor_bits
  }

  if @loud_for > 0 {
    (high_major, high_minor) = weigh(@high)
    for n in 0..audio_block_size {
      levels[n] = high_major[n] + ((high_minor[n] + sums[n]) >> minor_bits)
    }
  }

  shift = tap_bits + mixer.fraction_bits - low_bits - minor_bits
  var audio = [i16(0); audio_block_size]
  for n in 0..audio_block_size { audio[n] = limit((levels[n] + (1 << (shift - 1))) >> shift) }
  audio
}

inline fn parts_of(sample: Sum<1 << 28>) -> (Sum<highest>, Sum<lowest>) {
  high = (sample + lowest) >> low_bits
  (high, sample - high * (1 << low_bits))
}

inline fn move_up<most>(edit lists: Lists<most>) {
  for list in 0..2 {
    for start in 0..history by 32 {
      var row: [Within<most>; 32] = [0; 32]
      for k in 0..32 {
        row[k] = lists[list * list_size + start + 2 * audio_block_size + k]
      }

      for k in 0..32 { lists[list * list_size + start + k] = row[k] }
    }
  }
}

type Sums<most> = [Sum<most>; audio_block_size]

// Returns the sums with the taps' major parts, and with all the rest.
inline fn weigh<most>(
  lists: Lists<most>,
) -> (Sums<most * 128 * largest_tap>, Sums<most * 128 * (largest_tap + 64)>) {
  (before, after) =
    weigh_two<most, largest_tap, largest_tap, 2, 0, 96>(lists, first_taps, last_taps)
  (major, minor) = weigh_two<most, largest_tap, 64, 4, 32, 32>(lists, major_taps, minor_taps)
  var rest: Sums<most * 128 * (largest_tap + 64)> = [0; audio_block_size]
  for n in 0..audio_block_size { rest[n] = before[n] + minor[n] + after[n] }
  (major, rest)
}

// Applies two runs of taps side by side, which start at the pairs `from` and `other_from`.
simd fn weigh_two<most, tap, other_tap, depth, from, other_from>(
  lists: Lists<most>,
  taps: Taps<tap, 16 * depth>,
  other_taps: Taps<other_tap, 16 * depth>,
) -> (Sums<most * 32 * depth * tap>, Sums<most * 32 * depth * other_tap>) {
  var a = zeros, b = zeros, c = zeros, d = zeros, e = zeros, f = zeros, g = zeros, h = zeros
  for done in 0..16 * depth {
    invariant all_fit(a, b, c, d, 2 * most * tap * done)
    invariant all_fit(e, f, g, h, 2 * most * other_tap * done)

    pair = done / depth + 16 * (done % depth)
    at = pair % 2 * list_size + 2 * (pair + 1)
    (size, first) = (2 * most * tap * done, at + 2 * from)
    add(edit a, size, lists[first..first + 32], taps[done])
    add(edit b, size, lists[first + 32..first + 64], taps[done])
    add(edit c, size, lists[first + 64..first + 96], taps[done])
    add(edit d, size, lists[first + 96..first + 128], taps[done])
    (other_size, other) = (2 * most * other_tap * done, at + 2 * other_from)
    add(edit e, other_size, lists[other..other + 32], other_taps[done])
    add(edit f, other_size, lists[other + 32..other + 64], other_taps[done])
    add(edit g, other_size, lists[other + 64..other + 96], other_taps[done])
    add(edit h, other_size, lists[other + 96..other + 128], other_taps[done])
  }

  var sums: Sums<most * 32 * depth * tap> = [0; audio_block_size]
  var other_sums: Sums<most * 32 * depth * other_tap> = [0; audio_block_size]
  for k in 0..16 { (sums[k], other_sums[k]) = (a[k], e[k]) }
  for k in 0..16 { (sums[16 + k], other_sums[16 + k]) = (b[k], f[k]) }
  for k in 0..16 { (sums[32 + k], other_sums[32 + k]) = (c[k], g[k]) }
  for k in 0..16 { (sums[48 + k], other_sums[48 + k]) = (d[k], h[k]) }
  (sums, other_sums)
}

spec fn all_fit(a: Row, b: Row, c: Row, d: Row, size: Int) -> Bool {
  fits(a, size) and fits(b, size) and fits(c, size) and fits(d, size)
}

// No call is loud enough to need this, but a signal that's built to match the taps' signs is.
inline fn limit(level: i32) -> i16 {
  claim if -32_768 <= level <= 32_767 { result == level }
  claim if level > 32_767 { result == 32_767 }
  claim if level < -32_768 { result == -32_768 }

  i16(level.clamp(-32_768, 32_767))
}
