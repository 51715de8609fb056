// Sums of 16-bit products, which all the filters are made of. A row of 16 sums is a vector, and one
// instruction adds two products to each. That takes a few cycles, so the filters work on several
// rows side by side.
must only panic explicitly

import ./signal { Within }

pub type Row = [i32; 16]

pub const zeros: Row = [0; 16]

pub spec fn fits<n>(sums: [i32; n], size: Int) -> Bool {
  every k in 0..n { -size <= sums[k] <= size }
}

// Applies a pair of taps to a pair of samples for each sum. `size` is only for the proof, and is
// how large the sums may be so far.
pub inline fn add<most, tap, n>(
  edit sums: [i32; n],
  size: Int,
  samples: [Within<most>],
  taps: [Within<tap>; 2],
) {
  require samples.size == 2 * n
  proved require 0 <= size and size + 2 * most * tap < 1 << 31
  proved require fits(sums, size)
  claim fits(sums, size + 2 * most * tap)
  claim every k in 0..n {
    sums[k] == (old sums)[k] + samples[2 * k] * taps[0] + samples[2 * k + 1] * taps[1]
  }

  for k in 0..n {
    invariant every j in 0..k { -size - 2 * most * tap <= sums[j] <= size + 2 * most * tap }
    invariant every j in k..n { -size <= sums[j] <= size }

    sums[k] += i32(samples[2 * k]) * i32(taps[0]) + i32(samples[2 * k + 1]) * i32(taps[1])
  }
}

// What the first `count` pairs of taps in a `slide` add to sum k.
pub spec fn slid<most, tap, depth>(
  samples: [Within<most>],
  taps: [[Within<tap>; 2]; depth],
  k: Int,
  count: Int,
) -> Int {
  at = 32 * (count - 1) + 2 * k
  if not (0 < count <= depth and 0 <= at < samples.size - 1) { return 0 }
  slid(samples, taps, k, count - 1)
    + samples[at] * taps[count - 1][0]
    + samples[at + 1] * taps[count - 1][1]
}

// Applies several pairs of taps, each one vector of samples further on than the last. So a vector
// is loaded once, and serves several rows of sums.
pub inline fn slide<most, tap, n, depth>(
  edit sums: [i32; n],
  size: Int,
  samples: [Within<most>],
  taps: [[Within<tap>; 2]; depth],
) {
  require samples.size >= 2 * n + 32 * (depth - 1)
  proved require 0 <= size and size + 2 * most * tap * depth < 1 << 31
  proved require fits(sums, size)
  claim fits(sums, size + 2 * most * tap * depth)
  claim every k in 0..n { sums[k] == (old sums)[k] + slid(samples, taps, k, depth) }

  for done in 0..depth {
    invariant fits(sums, size + 2 * most * tap * done)
    invariant every k in 0..n { sums[k] == (old sums)[k] + slid(samples, taps, k, done) }

    add(edit sums, size + 2 * most * tap * done, samples[32 * done..32 * done + 2 * n], taps[done])
  }
}
