// Why a call that's sung in rows is the same as one that's sung a sample at a time.
part of call

// The quotient and the remainder of sample n's fraction.
spec fn divided(n: Int, length: Length) -> (u16, Remainder) {
  require n >= 0

  (u16(n * one / length % one), i32(n * one % length))
}

spec fn Progress.is_at(self, n: Int, length: Length) -> Bool {
  n >= 0
    and @length == length
    and (@quotient, @remainder) == divided(n, length)
    and @stride == divided(row_size, length)
    and every k in 0..row_size {
      @offsets[k] == divided(k, length).0 and @carries[k] == length - divided(k, length).1
    }
}

proof fn quotients_add(a: Int, b: Int, length: Length) {
  require a >= 0 and b >= 0
  claim add_quotients(divided(a, length), divided(b, length), i32(length)) == divided(a + b, length)

  spec carry = if a * one % length + b * one % length >= length { 1 } else { 0 }
  prove (a + b) * one / length == a * one / length + b * one / length + carry
}

proof fn next_bit_is_added(k: Int, bit: Int, length: Length) {
  require 0 <= k < row_size and 0 <= bit < 5

  spec added = if (k >> bit) & 1 != 0 { divided(1 << bit, length) } else { divided(0, length) }
  claim add_quotients(divided(k % (1 << bit), length), added, i32(length))
    == divided(k % (1 << (bit + 1)), length)

  spec more = if (k >> bit) & 1 != 0 { 1 << bit } else { 0 }
  prove k % (1 << (bit + 1)) == k % (1 << bit) + more
  quotients_add(k % (1 << bit), more, length)
}

// What one lane of `steps_at` works out.
spec fn Sweep.step(self, done: u16) -> Phase {
  rest = 0 -% done
  left = if @is_hook { high_half(high_half(rest, rest), high_half(rest, rest)) } else { rest }
  part = (@width >> 16) * left + high_half(left, u16(@width & 0xffff))
  wrapped(if @is_falling { @last_step + part } else { @last_step - part })
}

proof fn lane_has_step(call: Call, n: Int) {
  require n < call.length and n * one >= call.length
  claim Sweep(call).step(divided(n, call.length).0) == call.step(n)

  spec done = fraction(n, call.length)
  prove 0 < done < one and divided(n, call.length).0 == done
  spec rest = 0 -% u16(done)
  spec left = call.curve.left_at(done)
  prove rest == one - done
  prove high_half(rest, rest) == squared(one - done)
  prove left
    == if call.curve is :hook {
      high_half(high_half(rest, rest), high_half(rest, rest))
    } else {
      rest
    }

  halves_multiply(Sweep(call).width, u16(left))
}

proof fn halves_multiply(width: u32, left: u16) {
  claim (width >> 16) * left + high_half(left, u16(width & 0xffff)) == width * left / one
}

proof fn lane_has_sample(call: Call, n: Int, phase: Phase, done: u16) {
  require 0 <= n < call.length and done == divided(n, call.length).0
  claim sine.wave<loudest>(u16(phase >> 16), faded(u16(call.loudness), done))
    == call.sample(n, phase)
}

// Whether these are the steps of the row that starts at sample `at`.
spec fn Call.has_steps(self, at: Int, even: Phases, odd: Phases) -> Bool {
  every k in 0..16 {
    even[k] == @step(at + 2 * k) and odd[k] == @step(at + 2 * k + 1)
  }
}

proof fn row_has_steps(call: Call, at: Int, done: Row, even: Phases, odd: Phases) {
  require at + row_size <= call.length and at * one >= call.length
  require every k in 0..row_size { done[k] == divided(at + k, call.length).0 }
  require every k in 0..16 {
    even[k] == Sweep(call).step(done[2 * k]) and odd[k] == Sweep(call).step(done[2 * k + 1])
  }

  claim call.has_steps(at, even, odd)

  prove every k in 0..row_size { Sweep(call).step(done[k]) == call.step(at + k) } by {
    lane_has_step(call, at + k)
  }
}

// Whether each of a row's phases is one step on from the one before.
spec fn follow_steps(
  first: Phases,
  second: Phases,
  phase: Phase,
  even: Phases,
  odd: Phases,
) -> Bool {
  first[0] == phase
    and (every k in 0..16 { second[k] == first[k] +% even[k] })
    and every k in 1..16 { first[k] == second[k - 1] +% odd[k - 1] }
}

proof fn row_has_phases(
  call: Call,
  at: Int,
  phase: Phase,
  even: Phases,
  odd: Phases,
  first: Phases,
  second: Phases,
) {
  require at >= 0
    and call.has_steps(at, even, odd)
    and follow_steps(first, second, phase, even, odd)
  claim every k in 0..16 {
    first[k] == call.phase_after(at, phase, 2 * k)
      and second[k] == call.phase_after(at, phase, 2 * k + 1)
  }

  claim second[15] +% odd[15] == call.phase_after(at, phase, row_size)
}

spec fn first_lanes(sums: Phases, count: Int) -> Phase {
  if 0 < count <= 16 { first_lanes(sums, count - 1) +% sums[count - 1] } else { 0 }
}

proof fn row_is_added(
  call: Call,
  at: Int,
  even: Phases,
  odd: Phases,
  earlier: Phases,
  sums: Phases,
  lanes: Int,
) {
  require at >= 0 and 0 <= lanes <= 16 and call.has_steps(at, even, odd)
  require every k in 0..16 { sums[k] == earlier[k] +% even[k] +% odd[k] }
  claim first_lanes(sums, lanes) == call.phase_after(at, first_lanes(earlier, lanes), 2 * lanes)

  if lanes > 0 { row_is_added(call, at, even, odd, earlier, sums, lanes - 1) }
}

pub proof fn loudness_moves_no_phase(call: Call) {
  claim Call { ..call, loudness: 0 }.phase_after(0, 0, call.length)
    == call.phase_after(0, 0, call.length)
}
