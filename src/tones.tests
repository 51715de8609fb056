// Test signals that are made with floats, so that they share no code with the program.
import math { tau }

pub fn angle_at(hertz: F64, n: Int, rate: Int) -> F64 { tau * hertz * F64(n) / F64(rate) }

pub fn cosine(hertz: Int, amplitude: Int, size: Size) -> List<i16> {
  List.filled_by(size, n => {
    value = F64(amplitude) * angle_at(F64(hertz), n, 384_000).cos()
    i16(value.round().to_int() else panic("a cosine is finite"))
  })
}
