// Test signals that are made with floats, so that they share no code with the program.
import math { tau }

// How far above the dial a tone in the tuned band is, in hertz.
pub type Pitch = Int where 1000 <= it <= 11_000

pub fn angle_at(hertz: F64, n: Int, rate: Int) -> F64 { tau * hertz * F64(n) / F64(rate) }

// Rounds a wave to samples. It's given each sample's number.
pub fn sampled(size: Size, wave: fn(Int) -> F64) -> List<i16> {
  List.filled_by(size, n => i16(wave(n).round().to_int() else panic("a wave is finite")))
}

// It's at the angle `phase` in the sample that comes after `lead` others.
pub fn cosine(
  hertz: Int,
  height: F64,
  size: Size,
  rate: Int = 384_000,
  phase: F64 = 0.0,
  lead: Int = 0,
) -> List<i16> {
  sampled(size, n => height * (angle_at(F64(hertz), n - lead, rate) + phase).cos())
}

// Returns the height and phase of one frequency in `audio[from..to]`.
// A Hann window keeps other frequencies out of the answer.
pub fn measure(audio: [i16], hertz: Int, from: Size, to: Size, rate: Int = 24_000) -> (F64, F64) {
  var x = 0.0, y = 0.0
  for n in from..to {
    weighted = F64(audio[n]) * (1.0 - angle_at(1.0, n - from, to - from).cos())
    x += weighted * angle_at(F64(hertz), n, rate).cos()
    y -= weighted * angle_at(F64(hertz), n, rate).sin()
  }

  (2.0 * x.hypot(y) / F64(to - from), y.atan2(x))
}

pub fn peak(samples: [i16]) -> Int { samples.map(sample => Int(sample).abs()).max() else 0 }
