// One call of a bat: a sweep from one frequency to another, which fades in and out.
must only panic explicitly

import ./signal { Hertz, Phase, meadow_rate }
import ./sine { high_half }

// The height of the loudest call. Three at once, and the noise, still fit in a 16-bit sample.
pub const loudest = 10_000

pub type Loudness = Int where 0 <= it <= loudest
pub type Voice = i16 where -loudest <= it <= loudest
pub type Length = Int where 1 <= it <= meadow_rate  // In samples.

// A hook falls steeply and then levels off, so most of its sound is near its last frequency.
pub type Curve = straight | hook

pub data Call { from: Hertz, to: Hertz, curve: Curve, length: Length, loudness: Loudness }

const one = 1 << 16
type Fraction = Int where 0 <= it <= one

// Returns a sample of a sine wave.
pub inline fn wave(phase: Phase, loudness: Loudness) -> Voice {
  sine.wave<loudest>(u16(phase >> 16), u16(loudness))
}

// Fills `voice` with the call's samples from number `start` on, and moves the phase past them.
pub fn Call.sing(self, start: Size, edit phase: Phase, edit voice: [Voice]) {
  require start + voice.size <= @length

  (from, to) = @rows_in(start, voice.size)
  @sing_singly(start, edit phase, edit voice[..from])
  if from < to { @sing_rows(start + from, edit phase, edit voice[from..to]) }
  @sing_singly(start + to, edit phase, edit voice[to..])
}

// Returns how far `sing` would move the phase, for `count` samples from number `start` on.
pub fn Call.turn(self, start: Size, count: Size) -> Phase {
  require start + count <= @length

  (from, to) = @rows_in(start, count)
  var sum = if from < to { @turn_of_rows(start + from, (to - from) / row_size) } else { Phase(0) }
  for n in 0..from { sum = sum +% @step_at(fraction(start + n, @length)) }
  for n in to..count { sum = sum +% @step_at(fraction(start + n, @length)) }
  sum
}

// Vectors work on rows of this many samples, with fractions in 16 bits.
const row_size = 32
type Row = [u16; row_size]

// Which of `count` samples are done in rows. A call's first few aren't, since the whole of its
// sweep is still to come, and 16 bits can't say so.
fn Call.rows_in(self, start: Size, count: Size) -> (Size, Size) {
  claim result.0 <= result.1 <= count

  from = min(max(@length.ceil_div(one) - start, 0), count)
  (from, from + (count - from) / row_size * row_size)
}

fn Call.sing_singly(self, start: Size, edit phase: Phase, edit voice: [Voice]) {
  require start + voice.size <= @length

  for n in 0..voice.size {
    done = fraction(start + n, @length)
    fade = min(8 * min(done, one - done), one)
    voice[n] = wave(phase, @loudness * fade / one)
    phase = phase +% @step_at(done)
  }
}

fn Call.step_at(self, done: Fraction) -> Phase {
  first_step = Int(signal.phase_step(@from))
  last_step = Int(signal.phase_step(@to))
  u32(last_step + (first_step - last_step) * @curve.left_at(done) / one)
}

simd fn Call.sing_rows(self, start: Size, edit phase: Phase, edit voice: [Voice]) {
  require start + voice.size <= @length

  var progress = Progress(start, @length)
  sweep = Sweep(self)
  loudness = u16(@loudness)
  var carry = [phase; 16]
  for at in 0..voice.size - (row_size - 1) by row_size {
    done = progress.next_row()
    (even, odd) = sweep.steps_at(done)

    // Each lane has two samples, and gets the phase that's after them.
    var after = [Phase(0); 16]
    for k in 0..16 { after[k] = even[k] +% odd[k] }
    after = add_earlier<8>(add_earlier<4>(add_earlier<2>(add_earlier<1>(after))))
    for k in 0..16 { after[k] = after[k] +% carry[k] }
    for k in 0..16 { carry[k] = after[15] }

    var first = [Phase(0); 16], second = [Phase(0); 16], angles: Row = [0; row_size]
    for k in 0..16 { second[k] = after[k] -% odd[k] }
    for k in 0..16 { first[k] = second[k] -% even[k] }
    for k in 0..16 {
      (angles[2 * k], angles[2 * k + 1]) = (u16(first[k] >> 16), u16(second[k] >> 16))
    }

    var samples: [Voice; row_size] = [0; row_size]
    for k in 0..row_size {
      from_end = min(done[k], 0 -% done[k])
      height = if from_end < one / 8 { high_half(8 * from_end, loudness) } else { loudness }
      samples[k] = sine.wave<loudest>(angles[k], height)
    }

    for k in 0..row_size { voice[at + k] = samples[k] }
  }

  phase = carry[0]
}

simd fn Call.turn_of_rows(self, start: Size, rows: Size) -> Phase {
  require start <= @length

  var progress = Progress(start, @length), sums = [Phase(0); 16], sum: Phase = 0
  sweep = Sweep(self)
  for _ in 0..rows {
    (even, odd) = sweep.steps_at(progress.next_row())
    for k in 0..16 { sums[k] = sums[k] +% even[k] +% odd[k] }
  }

  for k in 0..16 { sum = sum +% sums[k] }
  sum
}

inline fn add_earlier<distance>(row: [Phase; 16]) -> [Phase; 16] {
  var sums = row
  for k in 0..16 {
    sums[k] = row[k] +% (if k >= distance { row[k - distance] } else { 0 })
  }

  sums
}

// Works out each sample's `fraction` without dividing, from quotients and remainders. A fraction is
// like an angle here, in that a whole one wraps to 0. That's only after the call has ended.
type Progress {
  length: Remainder,
  quotient: u16,  // These two are for the next row's first sample.
  remainder: Remainder,
  stride: (u16, Remainder),
  offsets: Row,              // Each lane's quotient is this much more,
  carries: [i32; row_size],  // and 1 more again if the remainder has reached this.
}

type Remainder = i32 where 0 <= it <= meadow_rate

inline fn Progress.new(start: Size, length: Length) -> Progress {
  require start <= length

  // Each of the five passes adds a step to the lanes that have one bit of their number set.
  var offsets: Row = [0; row_size], rests: [Remainder; row_size] = [0; row_size]
  var step: (u16, Remainder) = (u16.wrap(one / length), i32(one % length))
  for bit in 0..5 {
    for k in 0..row_size {
      added = if (k >> bit) & 1 != 0 { step } else { (u16(0), i32(0)) }
      (offsets[k], rests[k]) = add_quotients((offsets[k], rests[k]), added, i32(length))
    }

    step = add_quotients(step, step, i32(length))
  }

  var carries = [i32(0); row_size]
  for k in 0..row_size { carries[k] = i32(length) - rests[k] }
  Progress {
    length: i32(length),
    quotient: u16.wrap(start * one / length),
    remainder: i32(start * one % length),
    stride: step,
    offsets,
    carries,
  }
}

inline fn add_quotients(
  a: (u16, Remainder),
  b: (u16, Remainder),
  length: Remainder,
) -> (u16, Remainder) {
  rest = a.1 + b.1
  if rest >= length { (a.0 +% b.0 +% 1, rest - length) } else { (a.0 +% b.0, rest) }
}

inline fn Progress.next_row(edit self) -> Row {
  var done: Row = [0; row_size]
  (quotient, remainder) = (@quotient, @remainder)
  for k in 0..row_size {
    below = quotient +% @offsets[k]
    done[k] = if remainder >= @carries[k] { below +% 1 } else { below }
  }

  (@quotient, @remainder) = add_quotients((@quotient, @remainder), @stride, @length)
  done
}

// A call's steps are `last_step`, plus or minus the part of `width` that's still to come.
data Sweep { last_step: Phase, width: u32, is_falling: Bool, is_hook: Bool }

inline fn Sweep.new(call: Call) -> Sweep {
  (first_step, last_step) = (signal.phase_step(call.from), signal.phase_step(call.to))
  width = max(first_step, last_step) - min(first_step, last_step)
  Sweep { last_step, width, is_falling: first_step > last_step, is_hook: call.curve is :hook }
}

// Returns the steps of a row's even samples, and of its odd ones.
inline fn Sweep.steps_at(self, done: Row) -> ([Phase; 16], [Phase; 16]) {
  var left: Row = [0; row_size], fine: Row = [0; row_size]
  for k in 0..row_size { left[k] = 0 -% done[k] }
  if @is_hook {
    for k in 0..row_size {
      square = high_half(left[k], left[k])
      left[k] = high_half(square, square)
    }
  }

  (high, low) = (@width >> 16, u16(@width & 0xffff))
  for k in 0..row_size { fine[k] = high_half(left[k], low) }
  var even = [Phase(0); 16], odd = [Phase(0); 16]
  for k in 0..16 { even[k] = high * u32(left[2 * k]) + u32(fine[2 * k]) }
  for k in 0..16 { odd[k] = high * u32(left[2 * k + 1]) + u32(fine[2 * k + 1]) }
  last_step = @last_step
  if @is_falling {
    for k in 0..16 {
      (even[k], odd[k]) = (last_step +% even[k], last_step +% odd[k])
    }
  } else {
    for k in 0..16 {
      (even[k], odd[k]) = (last_step -% even[k], last_step -% odd[k])
    }
  }

  (even, odd)
}

fn fraction(part: Size, whole: Length) -> Fraction {
  require part <= whole

  part * one / whole
}

// How much of the sweep is still to come, when this much of its time is done.
fn Curve.left_at(self, done: Fraction) -> Fraction {
  match self {
    :straight => one - done
    :hook => squared(squared(one - done))
  }
}

fn squared(x: Fraction) -> Fraction { x * x / one }
