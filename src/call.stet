// One call of a bat: a sweep from one frequency to another, which fades in and out.
must only panic explicitly

import math { tau }
import ./design
import ./signal { Hertz, Phase, meadow_rate }

// The height of the loudest call. Three at once, and the noise, still fit in a 16-bit sample.
pub const loudest = 10_000

pub type Loudness = Int where 0 <= it <= loudest
pub type Voice = i16 where -loudest <= it <= loudest
pub type Length = Int where 1 <= it <= meadow_rate  // In samples.

// A hook falls steeply and then levels off, so most of its sound is near its last frequency.
pub type Curve = straight | hook

pub data Call { from: Hertz, to: Hertz, curve: Curve, length: Length, loudness: Loudness }

const one = 1 << 16
type Fraction = Int where 0 <= it <= one

type Sine = i32 where -one <= it <= one
const sines: [Sine; 4096] = design.tabulate(k => sine_of(F64(k) / 4096.0))

fn sine_of(turns: F64) -> Sine {
  Sine.of(design.fixed_point((tau * turns).sin(), 16)) else panic("a sine is from -1 to 1")
}

// Returns a sample of a sine wave.
pub fn wave(phase: Phase, loudness: Loudness) -> Voice {
  i16(Int(sines[phase >> 20]) * loudness / one)
}

// Fills `voice` with the call's samples from number `start` on, and moves the phase past them.
pub fn Call.sing(self, start: Size, edit phase: Phase, edit voice: [Voice]) {
  require start + voice.size <= @length

  first_step = Int(signal.phase_step(@from))
  last_step = Int(signal.phase_step(@to))
  for n in 0..voice.size {
    done = fraction(start + n, @length)
    fade = min(8 * min(done, one - done), one)
    voice[n] = wave(phase, @loudness * fade / one)
    phase = phase +% u32(last_step + (first_step - last_step) * @curve.left_at(done) / one)
  }
}

fn fraction(part: Size, whole: Length) -> Fraction {
  require part <= whole

  part * one / whole
}

// How much of the sweep is still to come, when this much of its time is done.
fn Curve.left_at(self, done: Fraction) -> Fraction {
  match self {
    :straight => one - done
    :hook => squared(squared(one - done))
  }
}

fn squared(x: Fraction) -> Fraction { x * x / one }
