// Sums of 16-bit products, which all the filters are made of. A row of 16 sums is a vector, and one
// instruction adds two products to each. That takes a few cycles, so the filters work on several
// rows side by side.
must only panic explicitly

import ./signal { Within }

pub type Row = [i32; 16]

pub const zeros: Row = [0; 16]

pub spec fn fits(sums: Row, size: Int) -> Bool {
  every k in 0..16 { -size <= sums[k] <= size }
}

// Applies a pair of taps to 16 pairs of samples. `size` is only for the proof, and is how large the
// sums may be so far.
pub inline fn add<most, tap>(
  edit sums: Row,
  size: Int,
  samples: [Within<most>],
  taps: [Within<tap>; 2],
) {
  require samples.size == 32
  proved require 0 <= size and size + 2 * most * tap < 1 << 31
  proved require fits(sums, size)
  claim fits(sums, size + 2 * most * tap)

  for k in 0..16 {
    invariant every j in 0..k { -size - 2 * most * tap <= sums[j] <= size + 2 * most * tap }
    invariant every j in k..16 { -size <= sums[j] <= size }

    sums[k] += i32(samples[2 * k]) * i32(taps[0]) + i32(samples[2 * k + 1]) * i32(taps[1])
  }
}
