// One call of a bat: a sweep from one frequency to another, which fades in and out.
must only panic explicitly

part proofs/call

import ./signal { Hertz, Phase, meadow_rate, wrapped }
import ./sine { high_half }

// The height of the loudest call. Three at once, and the noise, still fit in a 16-bit sample.
pub const loudest = 10_000

pub type Loudness = Int where 0 <= it <= loudest
pub type Voice = i16 where -loudest <= it <= loudest
pub type Length = Int where 1 <= it <= meadow_rate  // In samples.

// A hook falls steeply and then levels off, so most of its sound is near its last frequency.
pub type Curve = straight | hook

pub data Call { from: Hertz, to: Hertz, curve: Curve, length: Length, loudness: Loudness }

const one = 1 << 16
type Fraction = Int where 0 <= it <= one

// Returns a sample of a sine wave.
pub inline fn wave(phase: Phase, loudness: Loudness) -> Voice {
  sine.wave<loudest>(u16(phase >> 16), u16(loudness))
}

// The call's sample n, if it has got to this phase. It's silent once it has ended.
pub spec fn Call.sample(self, n: Int, phase: Phase) -> Voice {
  opaque
  if not 0 <= n < @length { return 0 }
  done = fraction(n, @length)
  wave(phase, @loudness * min(8 * min(done, one - done), one) / one)
}

// How far the phase moves after sample n.
pub spec fn Call.step(self, n: Int) -> Phase {
  opaque
  if 0 <= n < @length { @step_at(fraction(n, @length)) } else { 0 }
}

// The phase that's `count` samples on from number `start`.
pub spec fn Call.phase_after(self, start: Int, phase: Phase, count: Int) -> Phase {
  wrapped(phase + @first_steps(start + count) - @first_steps(start))
}

pub spec fn Call.first_steps(self, count: Int) -> Int {
  if count <= 0 { 0 } else { @first_steps(count - 1) + @step(count - 1) }
}

// Whether the first `count` samples of `voice` are the call's, from number `start` on.
pub spec fn Call.has_sung(self, start: Int, phase: Phase, voice: [Voice], count: Int) -> Bool {
  every n in 0..min(count, voice.size) {
    voice[n] == @sample(start + n, @phase_after(start, phase, n))
  }
}

// Fills `voice` with the call's samples from number `start` on, and moves the phase past them.
pub fn Call.sing(self, start: Size, edit phase: Phase, edit voice: [Voice]) {
  require start + voice.size <= @length
  claim @has_sung(start, old phase, voice, voice.size)
  claim phase == @phase_after(start, old phase, voice.size)

  (from, to) = @rows_in(start, voice.size)
  @sing_singly(start, edit phase, edit voice[..from])
  if from < to { @sing_rows(start + from, edit phase, edit voice[from..to]) }
  @sing_singly(start + to, edit phase, edit voice[to..])
}

// Returns how far `sing` would move the phase, for `count` samples from number `start` on.
pub fn Call.turn(self, start: Size, count: Size) -> Phase {
  require start + count <= @length
  claim result == @phase_after(start, 0, count)

  (from, to) = @rows_in(start, count)
  var sum = if from < to { @turn_of_rows(start + from, (to - from) / row_size) } else { Phase(0) }
  spec of_rows = sum
  for n in 0..from {
    invariant sum == @phase_after(start, of_rows, n)

    sum = sum +% @step_at(fraction(start + n, @length))
  }

  for n in to..count {
    invariant sum == @phase_after(start, 0, n)

    sum = sum +% @step_at(fraction(start + n, @length))
  }

  sum
}

// Vectors work on rows of this many samples, with fractions in 16 bits.
const row_size = 32
type Row = [u16; row_size]
type Phases = [Phase; 16]

// Which of `count` samples are done in rows. A call's first few aren't, since the whole of its
// sweep is still to come, and 16 bits can't say so.
fn Call.rows_in(self, start: Size, count: Size) -> (Size, Size) {
  claim result.0 <= result.1 <= count
  claim (result.1 - result.0) % row_size == 0
  claim result.0 == result.1 or (start + result.0) * one >= @length

  from = min(max(@length.ceil_div(one) - start, 0), count)
  (from, from + (count - from) / row_size * row_size)
}

fn Call.sing_singly(self, start: Size, edit phase: Phase, edit voice: [Voice]) {
  require start + voice.size <= @length
  claim @has_sung(start, old phase, voice, voice.size)
  claim phase == @phase_after(start, old phase, voice.size)

  for n in 0..voice.size {
    invariant @has_sung(start, old phase, voice, n) and phase == @phase_after(start, old phase, n)

    done = fraction(start + n, @length)
    fade = min(8 * min(done, one - done), one)
    voice[n] = wave(phase, @loudness * fade / one)
    phase = phase +% @step_at(done)
  }
}

fn Call.step_at(self, done: Fraction) -> Phase {
  first_step = Int(signal.phase_step(@from))
  last_step = Int(signal.phase_step(@to))
  u32(last_step + (first_step - last_step) * @curve.left_at(done) / one)
}

simd fn Call.sing_rows(self, start: Size, edit phase: Phase, edit voice: [Voice]) {
  require start + voice.size <= @length
  proved require voice.size % row_size == 0 and start * one >= @length
  claim @has_sung(start, old phase, voice, voice.size)
  claim phase == @phase_after(start, old phase, voice.size)

  var progress = Progress(start, @length)
  sweep = Sweep(self)
  loudness = u16(@loudness)
  var carry = [phase; 16]
  for row in 0..voice.size / row_size {
    spec sung = row * row_size

    invariant progress.is_at(start + sung, @length) and @has_sung(start, phase, voice, sung)
    invariant every k in 0..16 { carry[k] == @phase_after(start, phase, sung) }

    at = row * row_size
    done = progress.next_row(proof_only(start + at))
    (even, odd) = sweep.steps_at(done)
    proof row_has_steps(self, start + at, done, even, odd)
    spec first_phase = carry[0]
    (first, second) = phases_of(even, odd, edit carry)
    proof row_has_phases(self, start + at, first_phase, even, odd, first, second)
    var angles: Row = [0; row_size]
    for k in 0..16 {
      invariant every j in 0..2 * k { angles[j] == @phase_after(start + at, first_phase, j) >> 16 }

      (angles[2 * k], angles[2 * k + 1]) = (u16(first[k] >> 16), u16(second[k] >> 16))
    }

    var samples: [Voice; row_size] = [0; row_size]
    for k in 0..row_size {
      invariant @has_sung(start + at, first_phase, samples, k)

      proof lane_has_sample(self, start + at + k, @phase_after(start + at, first_phase, k), done[k])
      samples[k] = sine.wave<loudest>(angles[k], faded(loudness, done[k]))
    }

    for k in 0..row_size {
      invariant @has_sung(start, phase, voice, at + k)

      prove @phase_after(start + at, first_phase, k) == @phase_after(start, phase, at + k)
      voice[at + k] = samples[k]
    }
  }

  phase = carry[0]
}

inline fn faded(loudness: sine.Height<loudest>, done: u16) -> sine.Height<loudest> {
  from_end = min(done, 0 -% done)
  if from_end < one / 8 { high_half(8 * from_end, loudness) } else { loudness }
}

// Returns the phases of a row's even samples and of its odd ones, from their steps. Every lane of
// `carry` has the row's first phase, and is left with the next row's.
inline fn phases_of(even: Phases, odd: Phases, edit carry: Phases) -> (Phases, Phases) {
  proved require every k in 0..16 { carry[k] == carry[0] }
  claim follow_steps(result.0, result.1, (old carry)[0], even, odd)
  claim every k in 0..16 { carry[k] == result.1[15] +% odd[15] }

  // Each lane has two samples, and gets the phase that's after them.
  var after = [Phase(0); 16]
  for k in 0..16 { after[k] = even[k] +% odd[k] }
  after = running_sums(after)
  for k in 0..16 { after[k] = after[k] +% carry[k] }
  for k in 0..16 { carry[k] = after[15] }

  var first = [Phase(0); 16], second = [Phase(0); 16]
  for k in 0..16 { second[k] = after[k] -% odd[k] }
  for k in 0..16 { first[k] = second[k] -% even[k] }
  (first, second)
}

simd fn Call.turn_of_rows(self, start: Size, rows: Size) -> Phase {
  require start <= @length
  proved require start + rows * row_size <= @length and start * one >= @length
  claim result == @phase_after(start, 0, rows * row_size)

  var progress = Progress(start, @length), sums = [Phase(0); 16], sum: Phase = 0
  sweep = Sweep(self)
  for row in 0..rows {
    spec at = start + row * row_size

    invariant progress.is_at(at, @length)
    invariant first_lanes(sums, 16) == @phase_after(start, 0, row * row_size)

    done = progress.next_row(proof_only(at))
    (even, odd) = sweep.steps_at(done)
    proof row_has_steps(self, at, done, even, odd)
    spec earlier = sums
    for k in 0..16 { sums[k] = sums[k] +% even[k] +% odd[k] }
    proof row_is_added(self, at, even, odd, earlier, sums, 16)
  }

  for k in 0..16 {
    invariant sum == first_lanes(sums, k)

    sum = sum +% sums[k]
  }

  sum
}

inline fn running_sums(row: Phases) -> Phases {
  claim result[0] == row[0] and every k in 1..16 { result[k] == result[k - 1] +% row[k] }

  add_earlier<8>(add_earlier<4>(add_earlier<2>(add_earlier<1>(row))))
}

inline fn add_earlier<distance>(row: Phases) -> Phases {
  var sums = row
  for k in 0..16 {
    sums[k] = row[k] +% (if k >= distance { row[k - distance] } else { 0 })
  }

  sums
}

// Works out each sample's `fraction` without dividing, from quotients and remainders. A fraction is
// like an angle here, in that a whole one wraps to 0. That's only after the call has ended.
type Progress {
  length: Remainder,
  quotient: u16,  // These two are for the next row's first sample.
  remainder: Remainder,
  stride: (u16, Remainder),
  offsets: Row,              // Each lane's quotient is this much more,
  carries: [i32; row_size],  // and 1 more again if the remainder has reached this.
}

type Remainder = i32 where 0 <= it <= meadow_rate

inline fn Progress.new(start: Size, length: Length) -> Progress {
  require start <= length
  claim result.is_at(start, length)

  // Each of the five passes adds a step to the lanes that have one bit of their number set.
  var offsets: Row = [0; row_size], rests: [Remainder; row_size] = [0; row_size]
  var step: (u16, Remainder) = (u16.wrap(one / length), i32(one % length))
  for bit in 0..5 {
    invariant step == divided(1 << bit, length)
    invariant every k in 0..row_size { (offsets[k], rests[k]) == divided(k % (1 << bit), length) }

    for k in 0..row_size {
      invariant every j in 0..k {
        (offsets[j], rests[j]) == divided(j % (1 << (bit + 1)), length)
      }

      proof next_bit_is_added(k, bit, length)
      added = if (k >> bit) & 1 != 0 { step } else { (u16(0), i32(0)) }
      (offsets[k], rests[k]) = add_quotients((offsets[k], rests[k]), added, i32(length))
    }

    proof quotients_add(1 << bit, 1 << bit, length)
    step = add_quotients(step, step, i32(length))
  }

  var carries = [i32(0); row_size]
  for k in 0..row_size { carries[k] = i32(length) - rests[k] }
  Progress {
    length: i32(length),
    quotient: u16.wrap(start * one / length),
    remainder: i32(start * one % length),
    stride: step,
    offsets,
    carries,
  }
}

inline fn add_quotients(
  a: (u16, Remainder),
  b: (u16, Remainder),
  length: Remainder,
) -> (u16, Remainder) {
  rest = a.1 + b.1
  if rest >= length { (a.0 +% b.0 +% 1, rest - length) } else { (a.0 +% b.0, rest) }
}

// `at` is the number of the row's first sample.
inline fn Progress.next_row(edit self, at: ProofOnly<Int>) -> Row {
  proved require @length > 0 and @is_at(at, @length)
  claim @is_at(at + row_size, old @length)
  claim every k in 0..row_size { result[k] == divided(at + k, old @length).0 } by {
    quotients_add(at, k, old @length)
  }

  proof quotients_add(at, row_size, @length)
  var done: Row = [0; row_size]
  (quotient, remainder) = (@quotient, @remainder)
  for k in 0..row_size {
    below = quotient +% @offsets[k]
    done[k] = if remainder >= @carries[k] { below +% 1 } else { below }
  }

  (@quotient, @remainder) = add_quotients((@quotient, @remainder), @stride, @length)
  done
}

// A call's steps are `last_step`, plus or minus the part of `width` that's still to come.
data Sweep { last_step: Phase, width: u32, is_falling: Bool, is_hook: Bool }

inline fn Sweep.new(call: Call) -> Sweep {
  (first_step, last_step) = (signal.phase_step(call.from), signal.phase_step(call.to))
  width = max(first_step, last_step) - min(first_step, last_step)
  Sweep { last_step, width, is_falling: first_step > last_step, is_hook: call.curve is :hook }
}

// Returns the steps of a row's even samples, and of its odd ones.
inline fn Sweep.steps_at(self, done: Row) -> (Phases, Phases) {
  claim every k in 0..16 {
    result.0[k] == @step(done[2 * k]) and result.1[k] == @step(done[2 * k + 1])
  }

  var left: Row = [0; row_size], fine: Row = [0; row_size]
  for k in 0..row_size { left[k] = 0 -% done[k] }
  if @is_hook {
    for k in 0..row_size {
      square = high_half(left[k], left[k])
      left[k] = high_half(square, square)
    }
  }

  (high, low) = (@width >> 16, u16(@width & 0xffff))
  for k in 0..row_size { fine[k] = high_half(left[k], low) }
  var even = [Phase(0); 16], odd = [Phase(0); 16]
  for k in 0..16 { even[k] = high * u32(left[2 * k]) + u32(fine[2 * k]) }
  for k in 0..16 { odd[k] = high * u32(left[2 * k + 1]) + u32(fine[2 * k + 1]) }
  last_step = @last_step
  if @is_falling {
    for k in 0..16 {
      (even[k], odd[k]) = (last_step +% even[k], last_step +% odd[k])
    }
  } else {
    for k in 0..16 {
      (even[k], odd[k]) = (last_step -% even[k], last_step -% odd[k])
    }
  }

  (even, odd)
}

fn fraction(part: Size, whole: Length) -> Fraction {
  require part <= whole

  part * one / whole
}

// How much of the sweep is still to come, when this much of its time is done.
fn Curve.left_at(self, done: Fraction) -> Fraction {
  match self {
    :straight => one - done
    :hook => squared(squared(one - done))
  }
}

fn squared(x: Fraction) -> Fraction { x * x / one }
