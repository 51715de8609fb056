// Why the trace's strips don't depend on any cut, and why its vectors find the plain sums.
part of trace

// Stopping after one part of a stream, and going on from what was left, is like never stopping.
proof fn resumes(dial: Dial, second: Second, first: [Column], more: [Column], count: Int) {
  spec drawn = first.size / columns
  spec rest = first[drawn * columns..] + more

  require 0 <= count <= rest.size / columns
    and second + (drawn + count) * strip_seconds <= last_second

  claim strips_of(dial, second, first + more, drawn + count)
    == strips_of(dial, second, first, drawn)
      + strips_of(dial, second + drawn * strip_seconds, rest, count)

  if count == 0 {
    prove every n in 0..drawn + 1 {
      strips_of(dial, second, first + more, n) == strips_of(dial, second, first, n)
    }
  } else {
    resumes(dial, second, first, more, count - 1)
  }
}

// Whether each row's lane has its sums for a frame's first pairs of samples.
spec fn has_probed(x: products.Row, y: products.Row, audio: [Int], start: Int, pairs: Int) -> Bool {
  every row in 0..rows {
    x[row] == probed(audio, start, cosine_probes[row], 2 * pairs)
      and y[row] == probed(audio, start, sine_probes[row], 2 * pairs)
  }
}

spec fn takes_a_pair(
  weights: Weights,
  probes: [Probe; rows],
  audio: [Int],
  start: Int,
  pair: Int,
) -> Bool {
  require 0 <= pair < frame_size / 2 and 0 <= start <= audio.size - frame_size

  every row in 0..rows {
    probed(audio, start, probes[row], 2 * (pair + 1))
      == probed(audio, start, probes[row], 2 * pair)
        + weights[pair][2 * row] * audio[start + 2 * pair]
        + weights[pair][2 * row + 1] * audio[start + 2 * pair + 1]
  }
}

proof fn pair_is_probed(audio: [Int], start: Int, pair: Int) {
  require 0 <= pair < frame_size / 2 and 0 <= start <= audio.size - frame_size
  claim takes_a_pair(cosine_weights, cosine_probes, audio, start, pair)
  claim takes_a_pair(sine_weights, sine_probes, audio, start, pair)

  prove every row in 0..rows {
    cosine_weights[pair][2 * row] == cosine_probes[row][2 * pair]
      and cosine_weights[pair][2 * row + 1] == cosine_probes[row][2 * pair + 1]
  }

  prove every row in 0..rows {
    sine_weights[pair][2 * row] == sine_probes[row][2 * pair]
      and sine_weights[pair][2 * row + 1] == sine_probes[row][2 * pair + 1]
  }
}
