// What a filter works out, in numbers that have no limit. Only claims use this.

// Each tap times the sample that's under it, added up.
pub spec fn weighted(taps: [i32], samples: [Int]) -> Int {
  opaque
  first_pairs(taps, samples, taps.size / 2)
}

spec fn first_pairs(taps: [i32], samples: [Int], count: Int) -> Int {
  if count <= 0 { return 0 }
  first_pairs(taps, samples, count - 1) + pair_sum(taps, samples, count - 1)
}

pub spec fn pair_sum(taps: [i32], samples: [Int], pair: Int) -> Int {
  if pair < 0 or 2 * pair + 1 >= min(taps.size, samples.size) { return 0 }
  taps[2 * pair] * samples[2 * pair] + taps[2 * pair + 1] * samples[2 * pair + 1]
}

// The filters add up the pairs in passes. Each takes `depth` of them, which are `stride` apart.
pub spec fn pass_sum(taps: [i32], samples: [Int], pass: Int, stride: Int, depth: Int) -> Int {
  if depth <= 0 { return 0 }
  pass_sum(taps, samples, pass, stride, depth - 1)
    + pair_sum(taps, samples, pass + stride * (depth - 1))
}

pub spec fn first_passes(taps: [i32], samples: [Int], count: Int, stride: Int, depth: Int) -> Int {
  if count <= 0 { return 0 }
  first_passes(taps, samples, count - 1, stride, depth)
    + pass_sum(taps, samples, count - 1, stride, depth)
}

// Between them, the passes take each pair once.
pub proof fn passes_take_all(taps: [i32], samples: [Int], stride: Int, depth: Int) {
  require stride > 0 and depth >= 0 and taps.size == 2 * stride * depth
  claim first_passes(taps, samples, stride, stride, depth) == weighted(taps, samples)

  passes_take_the_first(taps, samples, stride, depth)
}

proof fn passes_take_the_first(taps: [i32], samples: [Int], stride: Int, depth: Int) {
  require stride > 0 and depth >= 0
  claim first_passes(taps, samples, stride, stride, depth)
    == first_pairs(taps, samples, stride * depth)

  if depth > 0 {
    passes_take_the_first(taps, samples, stride, depth - 1)
    spec taken = stride * (depth - 1)
    prove every count in 0..stride + 1 {
      first_passes(taps, samples, count, stride, depth)
          - first_passes(taps, samples, count, stride, depth - 1)
        == first_pairs(taps, samples, taken + count) - first_pairs(taps, samples, taken)
    }
  }
}

// Samples can be split in two, and each part weighted by itself.
pub proof fn parts_add_up(taps: [i32], whole: [Int], high: [Int], low: [Int], scale: Int) {
  require high.size == whole.size and low.size == whole.size
  require every k in 0..whole.size { whole[k] == high[k] * scale + low[k] }
  claim weighted(taps, whole) == weighted(taps, high) * scale + weighted(taps, low)

  prove every count in 0..taps.size / 2 + 1 {
    first_pairs(taps, whole, count)
      == first_pairs(taps, high, count) * scale + first_pairs(taps, low, count)
  }
}

pub proof fn silence_weighs_nothing(taps: [i32], samples: [Int]) {
  require every k in 0..samples.size { samples[k] == 0 }
  claim weighted(taps, samples) == 0
}

// No sum is larger than that of the largest samples, with the taps' own signs.
pub proof fn weight_is_bounded(taps: [i32], samples: [Int], most: Int) {
  require most >= 0 and taps.size % 2 == 0
  require every k in 0..samples.size { samples[k].abs() <= most }
  claim weighted(taps, samples).abs() <= most * taps.sum(tap => Int(tap).abs())

  pairs_are_bounded(taps, samples, most, taps.size / 2)
}

proof fn pairs_are_bounded(taps: [i32], samples: [Int], most: Int, count: Int) {
  require most >= 0 and 0 <= count <= taps.size / 2
  require every k in 0..samples.size { samples[k].abs() <= most }
  claim first_pairs(taps, samples, count).abs()
    <= most * taps[..2 * count].sum(tap => Int(tap).abs())

  if count > 0 {
    pairs_are_bounded(taps, samples, most, count - 1)
    spec size = Int(taps[2 * count - 2]).abs() + Int(taps[2 * count - 1]).abs()
    prove pair_sum(taps, samples, count - 1).abs() <= most * size
  }
}
