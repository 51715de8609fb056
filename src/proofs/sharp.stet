// Why the sharp filter's lists, runs and parts give the plain sum of its taps.
part of sharp

// Whether both lists have their parts of the input's first `count` samples.
spec fn hold(low: Lists<lowest>, high: Lists<highest>, input: [Point], count: Int) -> Bool {
  input.size == list_size and every n in 0..min(count, list_size) {
    high[n] * (1 << low_bits) + low[n] == part_for(input[n], n % 2)
      and high[list_size + n] * (1 << low_bits) + low[list_size + n]
        == part_for(input[n], 2 + n % 2)
  }
}

spec fn is_quiet(high: Lists<highest>, from: Int, to: Int) -> Bool {
  every n in max(from, 0)..min(to, list_size) { high[n] == 0 and high[list_size + n] == 0 }
}

// Whether `move_up` has got as far as `end`.
spec fn has_moved<most>(lists: Lists<most>, earlier: Lists<most>, end: Int) -> Bool {
  every at in 0..lists.size {
    lists[at]
      == earlier[if at < end and at % list_size < history { at + 2 * audio_block_size } else { at }]
  }
}

spec fn under_taps<most>(lists: Lists<most>, n: Int) -> [Int] {
  range_list(0, tap_count)
    .map(tap => Int(lists.get(tap / 2 % 2 * list_size + 2 * (n + 1) + tap) else 0))
}

// What one pass of `weigh` adds to item n.
spec fn runs_sum<most>(window: [Within<most>], offset: Int, n: Int) -> Int {
  require 0 <= offset < 16 and window.size == 32 * 11

  slid(window, first_taps[offset], n, 2)
    + slid(window[64..], major_taps[offset], n, 4) * (1 << minor_bits)
    + slid(window[64..], minor_taps[offset], n, 4)
    + slid(window[192..], last_taps[offset], n, 2)
}

spec fn run_sum(samples: [Int], offset: Int, from: Int, count: Int) -> Int {
  pass_sum(plain_taps, samples, offset, 16, from + count)
    - pass_sum(plain_taps, samples, offset, 16, from)
}

proof fn runs_have_the_taps(offset: Int, half: Int) {
  require 0 <= offset < 16 and 0 <= half < 2
  claim every d in 0..2 {
    first_taps[offset][d][half] == plain_taps[2 * (offset + 16 * d) + half]
  }

  claim every d in 0..4 {
    major_taps[offset][d][half] * (1 << minor_bits) + minor_taps[offset][d][half]
      == plain_taps[2 * (offset + 16 * (2 + d)) + half]
  }

  claim every d in 0..2 {
    last_taps[offset][d][half] == plain_taps[2 * (offset + 16 * (6 + d)) + half]
  }
}

proof fn runs_make_a_pass<most>(window: [Within<most>], lists: Lists<most>, offset: Int, n: Int) {
  spec start = offset % 2 * list_size + 2 * (offset + 1)

  require 0 <= offset < 16 and 0 <= n < 64 and window == lists[start..start + 32 * 11]

  spec samples = under_taps(lists, n)
  claim runs_sum(window, offset, n) == pass_sum(plain_taps, samples, offset, 16, 8)

  runs_have_the_taps(offset, 0)
  runs_have_the_taps(offset, 1)
  prove every d in 0..8 {
    window[32 * d + 2 * n] == samples[2 * (offset + 16 * d)]
      and window[32 * d + 2 * n + 1] == samples[2 * (offset + 16 * d) + 1]
  }

  prove every d in 0..3 {
    slid(window, first_taps[offset], n, d) == run_sum(samples, offset, 0, d)
  }

  prove every d in 0..5 {
    slid(window[64..], major_taps[offset], n, d) * (1 << minor_bits)
        + slid(window[64..], minor_taps[offset], n, d)
      == run_sum(samples, offset, 2, d)
  }
}

proof fn parts_give_sum(low: Lists<lowest>, high: Lists<highest>, input: [Point], n: Int) {
  require 0 <= n < audio_block_size and hold(low, high, input, list_size)

  spec whole = parts_for(input[2 * (n + 1)..2 * (n + 1) + tap_count])
  spec highs = under_taps(high, n)
  spec lows = under_taps(low, n)
  claim weighted(plain_taps, whole)
    == weighted(plain_taps, highs) * (1 << low_bits) + weighted(plain_taps, lows)
  claim if is_quiet(high, 0, list_size) { weighted(plain_taps, highs) == 0 }

  weighting.parts_add_up(plain_taps, whole, highs, lows, 1 << low_bits)
}

spec fn sum_of_parts(low: Lists<lowest>, high: Lists<highest>, n: Int) -> Int {
  weighted(plain_taps, under_taps(high, n)) * (1 << low_bits)
    + weighted(plain_taps, under_taps(low, n))
}

proof fn sum_fits(low: Lists<lowest>, high: Lists<highest>, n: Int) {
  require 0 <= n < audio_block_size
  claim sum_of_parts(low, high, n).abs() <= largest_sum

  // The sum fits because most of the taps are small.
  prove plain_taps.sum(tap => Int(tap).abs()) <= 1_000_000

  weighting.weight_is_bounded(plain_taps, under_taps(high, n), highest)
  weighting.weight_is_bounded(plain_taps, under_taps(low, n), lowest)
}
