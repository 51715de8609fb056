// The test tone, which is for checking the detector.
must only panic explicitly

import ./call
import ./signal { Hertz, Phase, wrapped }
import ./sine

pub type SteadyTone { step: Phase, phase: Phase = 0 }

pub spec fn SteadyTone.sample(self, n: Int) -> i16 { tone_at(@after(n).phase) }

pub spec fn SteadyTone.after(self, count: Int) -> SteadyTone {
  SteadyTone { step: @step, phase: wrapped(@phase + @step * count) }
}

pub fn SteadyTone.new(frequency: Hertz) -> SteadyTone {
  SteadyTone { step: signal.phase_step(frequency) }
}

pub fn SteadyTone.skip(edit self, count: Size) {
  claim self == (old self).after(count)

  @phase = @phase +% (@step *% u32.wrap(count))
}

// A tone is as loud as the loudest call.
inline fn tone_at(phase: Phase) -> i16 { sine.smooth_wave(phase, call.loudest) }

pub simd fn SteadyTone.fill(edit self, edit samples: [i16]) {
  claim every n in 0..samples.size { samples[n] == (old self).sample(n) }
  claim self == (old self).after(samples.size)

  (phase, step) = (@phase, @step)
  whole = samples.size / 32 * 32
  for number in 0..whole / 32 {
    invariant every n in 0..32 * number { samples[n] == @sample(n) }

    at = 32 * number
    first = phase +% (step *% u32.wrap(at))
    var row = [i16(0); 32]
    for k in 0..32 { row[k] = tone_at(first +% (step *% u32(k))) }
    for k in 0..32 { samples[at + k] = row[k] }
  }

  for n in whole..samples.size { samples[n] = tone_at(phase +% (step *% u32.wrap(n))) }

  @phase = phase +% (step *% u32.wrap(samples.size))
}
