// Why singing, resting and skipping all move a bat on just as one sample at a time would.
part of bat

pub proof fn steps_add(singer: Singer, first: Int, second: Int) {
  require first >= 0 and second >= 0
  claim singer.after(first).after(second) == singer.after(first + second)
}

// A run of samples that starts `at` samples on, and stays within one beat.
proof fn within_a_beat(singer: Singer, at: Int, count: Int) {
  spec ready = singer.after(at).ready()
  spec call = ready.beat.call

  require at >= 0 and count > 0 and 0 <= ready.elapsed <= ready.beat.period - count

  claim singer.after(at + count) == Singer {
    ..ready,
    elapsed: ready.elapsed + count,
    phase: call.phase_after(ready.elapsed, ready.phase, count),
  }

  claim every n in at..at + count {
    singer.sample(n)
      == call.sample(ready.elapsed + (n - at), call.phase_after(ready.elapsed, ready.phase, n - at))
  }

  // Once the call has ended, the phase stays where it is.
  spec sung = max(min(call.length - ready.elapsed, count), 0)
  claim call.first_steps(ready.elapsed + count) == call.first_steps(ready.elapsed + sung)

  if count > 1 { within_a_beat(singer, at, count - 1) }
}
