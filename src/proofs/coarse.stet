// Why the coarse filter's piles, runs and parts give the plain sum of its taps.
part of coarse

// Where sample n is in the piles, counting from the last span of the block before.
spec fn place_of(n: Int) -> Int {
  require 0 <= n < 16 * pile_size
  claim 0 <= result < 16 * pile_size

  n / 2 % 16 * pile_size + n / 32 * 2 + n % 2
}

spec fn dealt<most>(piles: Piles<most>, n: Int) -> Int {
  if 0 <= n < 16 * pile_size { piles[place_of(n)] } else { 0 }
}

spec fn is_dealt<most>(
  piles: Piles<most>,
  earlier: Piles<most>,
  samples: [Within<most>; block_size],
) -> Bool {
  every n in 0..span_size + block_size {
    dealt(piles, n)
      == if n < span_size { dealt(earlier, block_size + n) } else { Int(samples[n - span_size]) }
  }
}

// Where an item was before a pass of `unzipped`, and before several.
spec fn zip(at: Int) -> Int {
  require 0 <= at < span_size
  claim 0 <= result < span_size

  at % 256 / 2 * 4 + at / 256 * 2 + at % 2
}

spec fn zipped(at: Int, passes: Int) -> Int {
  require 0 <= at < span_size
  decreases passes
  claim 0 <= result < span_size

  if passes <= 0 { at } else { zipped(zip(at), passes - 1) }
}

spec fn is_unzipped<most>(sorted: Rows<most>, rows: Rows<most>, count: Int) -> Bool {
  every at in 0..min(count, span_size) {
    sorted[at / 32][at % 32] == rows[zip(at) / 32][zip(at) % 32]
  }
}

// Whether a span's rows have been put in the piles, up to this place.
spec fn has_rows<most>(
  piles: Piles<most>,
  earlier: Piles<most>,
  rows: Rows<most>,
  span: Int,
  end: Int,
) -> Bool {
  every at in 0..piles.size {
    piles[at]
      == if at < end and at % pile_size / 32 == span + 1 {
        rows[at / pile_size][at % 32]
      } else {
        earlier[at]
      }
  }
}

proof fn four_passes_deal(n: Int) {
  require 0 <= n < 16 * pile_size
  claim place_of(n) % pile_size / 32 == n / span_size
  claim zipped(place_of(n) / pile_size * 32 + place_of(n) % 32, 4) == n % span_size

  spec at = n / 2 % 16 * 32 + n / 32 % 16 * 2 + n % 2
  prove at == place_of(n) / pile_size * 32 + place_of(n) % 32
}

// Which sample is at this place in a window.
spec fn sample_in_window(span: Int, offset: Int, at: Int) -> Int {
  span_size * (span + 1) - history + 2 * offset + at / 32 * 8 + at % 32 / 2 * 32 + at % 2
}

spec fn is_window<most>(
  window: Window<most>,
  piles: Piles<most>,
  span: Int,
  offset: Int,
  count: Int,
) -> Bool {
  every at in 0..min(count, window.size) {
    window[at] == dealt(piles, sample_in_window(span, offset, at))
  }
}

proof fn row_is_in_a_pile(span: Size, offset: Size, row: Size, k: Size) {
  require span < spans and offset < 4 and row < 15 and k < 32

  spec n = sample_in_window(span, offset, 32 * row + k)
  claim 0 <= n < 16 * pile_size
    and place_of(n)
      == (offset + 4 * ((row + 1) % 4)) * pile_size + 32 * span + 2 * (13 + (row + 1) / 4) + k
}

// Which of a block's outputs is item k of a span's sums.
spec fn output_of(span: Int, k: Int) -> Int { 64 * span + k % 16 * 4 + k / 16 }

spec fn under_taps<most>(piles: Piles<most>, span: Int, k: Int) -> [Int] {
  range_list(0, tap_count)
    .map(tap => dealt(piles, span_size - history + stride * output_of(span, k) + tap))
}

// What one pass of `weigh` adds to item k.
spec fn runs_sum<most>(window: Window<most>, offset: Int, k: Int) -> Int {
  require 0 <= offset < 4

  slid(window, first_taps[offset], k, 2)
    + slid(window[32 * 2..], early_taps[offset], k, 1)
    + slid(window[32 * 3..], major_taps[offset], k, 6) * (1 << minor_bits)
    + slid(window[32 * 3..], minor_taps[offset], k, 6)
    + slid(window[32 * 9..], late_taps[offset], k, 1)
    + slid(window[32 * 10..], last_taps[offset], k, 2)
}

proof fn runs_make_a_pass<most>(
  window: Window<most>,
  piles: Piles<most>,
  span: Int,
  offset: Int,
  k: Int,
) {
  require 0 <= offset < 4 and 0 <= k < 64 and is_window(window, piles, span, offset, window.size)

  spec samples = under_taps(piles, span, k)
  claim runs_sum(window, offset, k) == pass_sum(plain_taps, samples, offset, 4, 12)

  prove every d in 0..12 {
    window[32 * d + 2 * k] == samples[2 * (offset + 4 * d)]
      and window[32 * d + 2 * k + 1] == samples[2 * (offset + 4 * d) + 1]
  }

  prove every d in 0..3 {
    slid(window, first_taps[offset], k, d) == pass_sum(plain_taps, samples, offset, 4, d)
  }

  prove slid(window[32 * 2..], early_taps[offset], k, 1) == run_sum(samples, offset, 2, 1)
  prove every d in 0..7 {
    slid(window[32 * 3..], major_taps[offset], k, d) * (1 << minor_bits)
        + slid(window[32 * 3..], minor_taps[offset], k, d)
      == run_sum(samples, offset, 3, d)
  }

  prove slid(window[32 * 9..], late_taps[offset], k, 1) == run_sum(samples, offset, 9, 1)
  prove every d in 0..3 {
    slid(window[32 * 10..], last_taps[offset], k, d) == run_sum(samples, offset, 10, d)
  }
}

spec fn run_sum(samples: [Int], offset: Int, from: Int, count: Int) -> Int {
  pass_sum(plain_taps, samples, offset, 4, from + count)
    - pass_sum(plain_taps, samples, offset, 4, from)
}

// Whether the piles' sample n is this one. If they aren't loud, its low part is all of it.
spec fn hold(
  low: Piles<32_768>,
  high: Piles<mixer.highest>,
  is_loud: Bool,
  n: Int,
  sample: Int,
) -> Bool {
  dealt(high, n) * 65_536 + dealt(low, n) == sample and (is_loud or dealt(high, n) == 0)
}

spec fn ends_in(
  low: Piles<32_768>,
  high: Piles<mixer.highest>,
  is_loud: Bool,
  recent: [Int],
) -> Bool {
  every n in 0..recent.size {
    hold(low, high, is_loud, 16 * pile_size - history + n, recent[n])
  }
}

// Whether the piles have all the input that a span's taps reach. The high ones may be out of date
// if it isn't loud.
spec fn hold_span(
  low: Piles<32_768>,
  high: Piles<mixer.highest>,
  is_loud: Bool,
  span: Int,
  input: [Int],
) -> Bool {
  opaque
  0 <= span < spans
    and input.size == history + block_size
    and every n in span * span_size..(span + 1) * span_size + history {
      input[n]
        == dealt(low, span_size - history + n)
          + if is_loud { dealt(high, span_size - history + n) * 65_536 } else { 0 }
    }
}

proof fn piles_hold_input(
  old_low: Piles<32_768>,
  old_high: Piles<mixer.highest>,
  low: Piles<32_768>,
  high: Piles<mixer.highest>,
  lows: [Within<32_768>; block_size],
  highs: [Within<mixer.highest>; block_size],
  before: u32,
  groups: u32,
  input: [Int],
) {
  spec loud = (u64(groups) << 3) | u64(before)

  require before < 8 and input.size == history + block_size
  require ends_in(old_low, old_high, before != 0, input[..history])
  require every n in 0..block_size {
    input[history + n] == highs[n] * 65_536 + lows[n] and (has_bit(groups, n / 32) or highs[n] == 0)
  }

  require is_dealt(low, old_low, lows)
  require if loud != 0 { is_dealt(high, old_high, highs) } else { high == old_high }

  claim hold_span(low, high, loud & 0x7ffff != 0, 0, input)
  claim hold_span(low, high, (loud >> 16) & 0x7ffff != 0, 1, input)
  claim ends_in(low, high, groups >> 29 != 0, input[block_size..])
}

spec fn thinned_at(input: [Int], n: Int) -> Int {
  opaque
  if n < 0 or stride * n + tap_count > input.size { return 0 }
  weighted(plain_taps, input[stride * n..stride * n + tap_count]) >> tap_bits
}

// Whether the outputs of the first spans have been worked out.
spec fn is_thinned(output: Thinned, input: [Int], count: Int) -> Bool {
  every n in 0..64 * min(count, spans) { output.at(n) == thinned_at(input, n) }
}

proof fn parts_give_output(
  low: Piles<32_768>,
  high: Piles<mixer.highest>,
  is_loud: Bool,
  span: Int,
  input: [Int],
  k: Int,
) {
  require 0 <= k < 64 and hold_span(low, high, is_loud, span, input)

  spec lows = under_taps(low, span, k)
  spec highs = under_taps(high, span, k)
  spec high_sum = if is_loud { weighted(plain_taps, highs) } else { 0 }
  spec n = output_of(span, k)
  claim thinned_at(input, n) == (high_sum * 65_536 + weighted(plain_taps, lows)) >> tap_bits

  spec whole = input[stride * n..stride * n + tap_count]
  if is_loud {
    weighting.parts_add_up(plain_taps, whole, highs, lows, 65_536)
  }
}

proof fn output_is_plain(real: Thinned, imaginary: Thinned, input: [Point], n: Int) {
  require input.size == history + block_size and 0 <= n < block_size / stride

  spec reals = input.map(sample => sample.x)
  spec imaginaries = input.map(sample => sample.y)

  require is_thinned(real, reals, spans) and is_thinned(imaginary, imaginaries, spans)

  spec samples = input[stride * n..stride * n + tap_count]
  claim points_of(real, imaginary)[n] == output_for(samples)

  prove reals[stride * n..stride * n + tap_count] == samples.map(sample => sample.x)
  prove imaginaries[stride * n..stride * n + tap_count] == samples.map(sample => sample.y)
}
