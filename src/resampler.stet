// The resampler brings a slower recording up to the meadow's rate, by working out what its sound
// was between the samples. It passes everything up to 45% of the recording's rate, and stops
// everything from 50% on, where each tone has a mirror image that the detector would hear.
must only panic explicitly

import random
import ./design
import ./signal { Boost, Rate, Sum, meadow_rate }

// Between loud samples, the sound can be nearly three times as high as any of them. Clipping that
// would make tones of its own, so it's turned down by this many bits, for the detector to give
// back.
const headroom = 2

pub fn boost_for(rate: Rate) -> Boost {
  if rate is :full { 1 } else { 1 << headroom }
}

// At each rate, the meadow's samples fall on whole sixths of the recording's.
const phases = 6

table sixths_apart(rate: Rate) -> Int {
  :half       => 3
  :two_thirds => 4
  :full       => 6
}

claim every rate: Rate { sixths_apart(rate) * meadow_rate == phases * rate.hertz }

const tap_count = 128
const tap_bits = 22

// Of the samples under the taps, this many come before the one that the phase is counted from.
pub const lead = tap_count / 2 - 1

// The taps are small enough in all that no sum of theirs is too large, once it's turned down.
type Taps = [Sum<1 << tap_bits>; tap_count] where it.sum(tap => Int(tap).abs()) <= 3 << tap_bits

const taps: [Taps; phases] = design.tabulate(phase => taps_for(phase))

fn taps_for(phase: Size) -> Taps {
  found: [Sum<1 << tap_bits>; tap_count] = design.tabulate(k => {
    offset = F64(k) - F64(lead) - F64(phase) / F64(phases)
    weight = design.low_pass(offset, 0.475) * design.window(offset, F64(tap_count / 2), 9.0)
    Sum<1 << tap_bits>.of(design.fixed_point(weight, tap_bits)) else panic("no tap is over 1")
  })

  Taps.of(found) else panic("the taps add up to less than 3")
}

// Plain rounding would give a faint, steady tone overtones. So each sample is rounded down after a
// random fraction has been added, in 256ths, which turns them into a far fainter hiss. The
// fractions repeat with each column of the trace, which is where a part can start.
const dither_size = 12_000
const dither: [u8; dither_size] = design.tabulate(n => dither_at(n))

fn dither_at(n: Size) -> u8 {
  var rng = random.new(n)
  u8(rng.below(256))
}

// The sample at the meadow's rate that's `time` after `sound[first]`, in numbers that have no
// limit. There's silence on each side of the sound.
pub spec fn output_at(rate: Rate, sound: [i16], first: Int, time: Int) -> Int {
  opaque
  place = time * sixths_apart(rate)
  middle = first + place.floor_div(phases)
  if rate is :full { return sound.get(middle) else 0 }
  under_taps = range_list(0, tap_count).map(k => sound.get(middle - lead + k) else 0)
  turned_down(
    weighted(taps[place.floor_mod(phases)], under_taps, tap_count),
    dither[time.floor_mod(dither_size)],
  )
}

spec fn weighted(weights: Taps, samples: [i16], count: Int) -> Int {
  if not 0 < count <= min(tap_count, samples.size) { return 0 }
  weighted(weights, samples, count - 1) + weights[count - 1] * samples[count - 1]
}

spec fn turned_down(sum: Int, fraction: u8) -> Int {
  (sum + fraction * (1 << (tap_bits + headroom - 8))) >> (tap_bits + headroom)
}

// An excerpt gives what the whole sound would, if its `lead` ends where a column starts.
pub proof fn excerpt_gives_the_same(
  rate: Rate,
  sound: [i16],
  excerpt: [i16],
  first: Int,
  start: Int,
  time: Int,
) {
  require first * meadow_rate == start * rate.hertz and start % dither_size == 0 and time >= 0
  require time * sixths_apart(rate) / phases + tap_count <= excerpt.size
  require every n in 0..excerpt.size { excerpt[n] == (sound.get(first - lead + n) else 0) }
  claim output_at(rate, excerpt, lead, time) == output_at(rate, sound, 0, start + time) by {
    cases rate
  }
}

pub type Count = Int where 0 <= it <= 1 << 40

// How many of a recording's samples it takes to make `count` of the meadow's.
pub fn input_size(rate: Rate, count: Count) -> Size {
  count * sixths_apart(rate) / phases + tap_count
}

// Returns `count` samples at the meadow's rate. The first is at the same time as `input[lead]`.
pub fn resample(rate: Rate, input: [i16], count: Count) -> List<i16> {
  require input.size == input_size(rate, count)
  claim never panics
  claim result.size == count
  claim every n in 0..count { result[n] == output_at(rate, input, lead, n) }

  if rate is :full { copy input[lead..lead + count] } else { interpolate(rate, input, count) }
}

simd fn interpolate(rate: Rate, input: [i16], count: Count) -> List<i16> {
  require input.size == input_size(rate, count) and rate != :full
  claim result.size == count
  claim every n in 0..count { result[n] == output_at(rate, input, lead, n) }

  var output = List.filled(count, i16(0))
  for n in 0..count {
    invariant every done in 0..n { output[done] == output_at(rate, input, lead, done) }

    place = n * sixths_apart(rate)
    samples = input[place / phases..place / phases + tap_count]
    output[n] = weigh(taps[place % phases], samples, dither[n % dither_size])
  }

  output
}

inline fn weigh(weights: Taps, samples: [i16], fraction: u8) -> i16 {
  require samples.size == tap_count
  claim result == turned_down(weighted(weights, samples, tap_count), fraction)

  var sum = 0
  for k in 0..tap_count {
    invariant sum.abs() <= 32_768 * weights[..k].sum(tap => Int(tap).abs())
    invariant sum == weighted(weights, samples, k)

    sum += Int(weights[k]) * samples[k]
  }

  bits = tap_bits + headroom
  i16((sum + Int(fraction) * (1 << (bits - 8))) >> bits)
}
