import math { tau }
import ./signal
import ./textbook

fn samples_of(call: Call) -> List<Voice> {
  var voice: List<Voice> = List.filled(call.length, 0), phase: Phase = 0
  call.sing(0, edit phase, edit voice)
  voice
}

// Counts the cycles in one millisecond, which is the frequency in kHz.
fn kilohertz_at(voice: [Voice], millisecond: Int) -> Int {
  var cycles = 0
  for n in millisecond * 384..(millisecond + 1) * 384 {
    if voice[n] < 0 and voice[n + 1] >= 0 { cycles += 1 }
  }

  cycles
}

const sweep = Call {
  from: 80_000,
  to: 40_000,
  curve: :straight,
  length: 20 * 384,
  loudness: loudest,
}

test "a straight sweep falls evenly" {
  voice = samples_of(sweep)
  for ms in 1..19 { expect (kilohertz_at(voice, ms) - (79 - 2 * ms)).abs() <= 1 }
}

test "a hook falls early and then levels off" {
  voice = samples_of(Call { ..sweep, curve: :hook })
  expect kilohertz_at(voice, 1) >= 68
  for ms in 12..19 { expect 40 <= kilohertz_at(voice, ms) <= 41 }
}

test "a call fades in, reaches its loudness and fades out" {
  heights = samples_of(sweep).map(sample => Int(sample).abs())
  expect heights.max() == loudest
  expect heights[..20].all(height => height < 250)
  expect heights.last_items(20).all(height => height < 250)
}

test "a call can be sung in two parts" (cut: u16) {
  at = Int(cut) % sweep.length
  var voice: List<Voice> = List.filled(sweep.length, 0), phase: Phase = 0
  sweep.sing(0, edit phase, edit voice[..at])
  sweep.sing(at, edit phase, edit voice[at..])
  expect voice == samples_of(sweep)
}

// The call's samples and its last phase, worked out the slow and obvious way.
fn plain_song(call: Call, start: Phase) -> (List<Int>, Phase) {
  first_step = Int(signal.phase_step(call.from))
  last_step = Int(signal.phase_step(call.to))
  var samples = List<Int>(), phase = start
  for n in 0..call.length {
    done = n * 65_536 / call.length
    fade = min(8 * min(done, 65_536 - done), 65_536)
    sine = textbook.rounded((tau * F64(phase >> 20) / 4096.0).sin(), 16)
    samples.push(sine * (call.loudness * fade / 65_536) / 65_536)

    var left = 65_536 - done
    if call.curve is :hook {
      for _ in 0..2 { left = left * left / 65_536 }
    }

    phase = phase +% u32(last_step + (first_step - last_step) * left / 65_536)
  }

  (samples, phase)
}

fn check_song(call: Call, start: Phase, piece_size: Size) {
  var voice: List<Voice> = List.filled(call.length, 0), phase = start
  for at in 0..call.length by piece_size {
    end = min(at + piece_size, call.length)
    expected = phase +% call.turn(at, end - at)
    call.sing(at, edit phase, edit voice[at..end])
    expect phase == expected
  }

  expect (voice.map(sample => Int(sample)), phase) == plain_song(call, start)
}

test "any call is exactly the slow version's" (call: Call, start: Phase, piece_size: u16) {
  check_song(Call { ..call, length: 1 + call.length % 9000 }, start, Int(piece_size) + 1)
}

test "so are the longest, the shortest and the widest" {
  (from, to) = each((0, 191_999), (191_999, 0))
  (curve, length) =
    each((Curve.hook, meadow_rate), (:straight, 84_480), (:hook, 1), (:straight, 33))
  check_song(Call { from, to, curve, length, loudness: loudest }, 12_345, 2001)
}
