// Test signals that are made with floats, so that they share no code with the program.
import math { tau }

pub fn angle_at(hertz: F64, n: Int, rate: Int) -> F64 { tau * hertz * F64(n) / F64(rate) }

pub fn cosine(hertz: Int, amplitude: Int, size: Size) -> List<i16> {
  List.filled_by(size, n => {
    value = F64(amplitude) * angle_at(F64(hertz), n, 384_000).cos()
    i16(value.round().to_int() else panic("a cosine is finite"))
  })
}

// Returns the height and phase of one frequency in `audio[from..to]`.
// A Hann window keeps other frequencies out of the answer.
pub fn measure(audio: [i16], hertz: Int, from: Size, to: Size, rate: Int = 24_000) -> (F64, F64) {
  var x = 0.0, y = 0.0
  for n in from..to {
    weighted = F64(audio[n]) * (1.0 - angle_at(1.0, n - from, to - from).cos())
    x += weighted * angle_at(F64(hertz), n, rate).cos()
    y -= weighted * angle_at(F64(hertz), n, rate).sin()
  }

  (2.0 * x.hypot(y) / F64(to - from), y.atan2(x))
}

pub fn peak(samples: [i16]) -> Int { samples.map(sample => Int(sample).abs()).max() else 0 }
