// What the detector has to give, a sample at a time and in numbers that have no limit. It knows
// nothing of chunks, blocks, vectors or cores. Only claims use this.
//
// A time is a number of meadow samples since the first stretch began.
import ./coarse
import ./hilbert
import ./mixer
import ./oscillator { angle_at, rounds }
import ./rotation { Point, point }
import ./sharp
import ./signal { Boost, Gain, Hertz, thinning }
import ./weighting

// All that a detector has been given. Its input began at time `start`, and has silence on each
// side.
pub spec data History { dial: Hertz, boost: Boost, start: Int, input: List<i16> }

pub spec fn History.end(self) -> Int { @start + @input.size }

pub spec fn History.then(self, more: [i16]) -> History { History { ..self, input: @input + more } }

pub spec fn History.sample(self, time: Int) -> i16 { @input.get(time - @start) else 0 }

pub spec fn History.samples(self, from: Int, count: Int) -> [i16] {
  range_list(0, count).map(n => @sample(from + n))
}

// The oscillator is at angle zero for the first mixed sample that the first audio sample depends
// on.
pub const head_start = coarse.reach + sharp.reach * coarse.stride

pub spec fn History.mixed(self, time: Int) -> Point {
  opaque
  quadrature = hilbert.output_for(@samples(time - hilbert.reach, 2 * hilbert.reach + 1))
  pair = point(@sample(time) * (1 << mixer.fraction_bits), quadrature)
  pair.rotated(angle_at(@dial, head_start + time), rounds)
}

pub spec fn History.mixed_run(self, from: Int, count: Int) -> [Point] {
  range_list(0, count).map(n => @mixed(from + n))
}

pub spec fn History.thinned(self, time: Int) -> Point {
  opaque
  coarse.output_for(@mixed_run(time - coarse.reach - 1, coarse.tap_count))
}

pub spec fn History.thinned_run(self, from: Int, count: Int) -> [Point] {
  range_list(0, count).map(n => @thinned(from + coarse.stride * n))
}

pub spec fn History.heard(self, time: Int) -> Int {
  opaque
  sharp.output_for(@thinned_run(time - sharp.reach * coarse.stride, sharp.tap_count), @boost)
}

// Some of the audio samples, which are numbered from the input's start.
pub spec fn History.audio(self, from: Int, to: Int) -> [Int] {
  range_list(from, to).map(n => @heard(@start + thinning * n))
}

// A sample as it's saved, in 16 bits. Nothing else has a limit.
pub spec fn saved(sample: Int) -> i16 { i16(max(-32_768, min(sample, 32_767))) }

pub spec fn agree(one: History, other: History, from: Int, to: Int) -> Bool {
  one.dial == other.dial
    and one.boost == other.boost
    and every time in from..to { one.sample(time) == other.sample(time) }
}

// Each stage only depends on the input that's this near. These count the taps that are zero.
const thinned_reach = hilbert.reach + coarse.reach + 1
pub const heard_reach = thinned_reach + (sharp.reach + 1) * coarse.stride

pub proof fn mixed_agrees(one: History, other: History, from: Int, to: Int) {
  require agree(one, other, from, to)
  claim every time in from + hilbert.reach..to - hilbert.reach {
    one.mixed(time) == other.mixed(time)
  }
}

pub proof fn thinned_agrees(one: History, other: History, from: Int, to: Int) {
  require agree(one, other, from, to)
  claim every time in from + thinned_reach..to - thinned_reach {
    one.thinned(time) == other.thinned(time)
  }

  mixed_agrees(one, other, from, to)
}

pub proof fn heard_agrees(one: History, other: History, from: Int, to: Int) {
  require agree(one, other, from, to)
  claim every time in from + heard_reach..to - heard_reach { one.heard(time) == other.heard(time) }

  thinned_agrees(one, other, from, to)
}

// For any input, a gain multiplies each audio sample, but for rounding. So it never wraps one
// around, or brings in a sound of its own until a saved one reaches the limit. Nothing calls this:
// it's here for its claims.
pub proof fn gain_turns_it_up(usual: History, gain: Gain, time: Int) {
  require gain * usual.boost <= 32

  spec louder = History { ..usual, boost: gain * usual.boost }
  claim sharp.is_turned_up(louder.heard(time), usual.heard(time), gain)
  claim 2 * (saved(louder.heard(time)) - saved(gain * saved(usual.heard(time)))).abs() <= gain

  spec from = time - sharp.reach * coarse.stride
  sharp.gain_multiplies(usual.thinned_run(from, sharp.tap_count), usual.boost, gain)
}

pub proof fn mixed_is_silent(empty: History, from: Int, to: Int) {
  require empty.input.size == 0
  claim every time in from..to { empty.mixed(time) == point(0, 0) } by {
    spec samples = empty.samples(time - hilbert.reach, 2 * hilbert.reach + 1)
    weighting.silence_weighs_nothing(hilbert.plain_taps, hilbert.every_second(samples))
    rotation.origin_stays(angle_at(empty.dial, head_start + time))
  }
}

pub proof fn thinned_is_silent(empty: History, from: Int, to: Int) {
  require empty.input.size == 0
  claim every time in from..to { empty.thinned(time) == point(0, 0) } by {
    spec samples = empty.mixed_run(time - coarse.reach - 1, coarse.tap_count)
    weighting.silence_weighs_nothing(coarse.plain_taps, samples.map(sample => sample.x))
    weighting.silence_weighs_nothing(coarse.plain_taps, samples.map(sample => sample.y))
  }

  mixed_is_silent(empty, from - coarse.tap_count, to + coarse.tap_count)
}
