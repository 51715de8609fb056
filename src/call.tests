fn samples_of(call: Call) -> List<Voice> {
  var voice: List<Voice> = List.filled(call.length, 0), phase: Phase = 0
  call.sing(0, edit phase, edit voice)
  voice
}

// Counts the cycles in one millisecond, which is the frequency in kHz.
fn kilohertz_at(voice: [Voice], millisecond: Int) -> Int {
  var cycles = 0
  for n in millisecond * 384..(millisecond + 1) * 384 {
    if voice[n] < 0 and voice[n + 1] >= 0 { cycles += 1 }
  }

  cycles
}

const sweep = Call {
  from: 80_000,
  to: 40_000,
  curve: :straight,
  length: 20 * 384,
  loudness: loudest,
}

test "a straight sweep falls evenly" {
  voice = samples_of(sweep)
  for ms in 1..19 { expect (kilohertz_at(voice, ms) - (79 - 2 * ms)).abs() <= 1 }
}

test "a hook falls early and then levels off" {
  voice = samples_of(Call { ..sweep, curve: :hook })
  expect kilohertz_at(voice, 1) >= 68
  for ms in 12..19 { expect 40 <= kilohertz_at(voice, ms) <= 41 }
}

test "a call fades in, reaches its loudness and fades out" {
  heights = samples_of(sweep).map(sample => Int(sample).abs())
  expect heights.max() == loudest
  expect heights[..20].all(height => height < 250)
  expect heights.last_items(20).all(height => height < 250)
}

test "a call can be sung in two parts" (cut: u16) {
  at = Int(cut) % sweep.length
  var voice: List<Voice> = List.filled(sweep.length, 0), phase: Phase = 0
  sweep.sing(0, edit phase, edit voice[..at])
  sweep.sing(at, edit phase, edit voice[at..])
  expect voice == samples_of(sweep)
}
