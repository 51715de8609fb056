// Why the stages, joined up, keep in step with the model. In each lemma, `end` is the time at which
// the input ended before the latest block.
part of stages

// How far the coarse filter's output is behind the input.
const coarse_delay = hilbert.delay + coarse.history - coarse.reach - 1

// What each stage remembers, if the input so far ends at this time.
spec fn last_samples(history: History, end: Int) -> [i16] {
  history.samples(end - block_size - hilbert.history, hilbert.history + block_size)
}

spec fn last_mixed(history: History, end: Int) -> [Point] {
  history.mixed_run(end - hilbert.delay - coarse.history, coarse.history)
}

spec fn last_thinned(history: History, end: Int) -> [Point] {
  history.thinned_run(end - coarse_delay - coarse.stride * sharp.list_size, sharp.list_size)
}

// None of that depends on input that's older than this.
const longest_memory = 4 * block_size

proof fn nothing_is_remembered(empty: History) {
  require empty.input.size == 0
  claim last_mixed(empty, empty.start) == rotation.silence(coarse.history)
  claim last_thinned(empty, empty.start) == rotation.silence(sharp.list_size)

  model.mixed_is_silent(empty, empty.start - longest_memory, empty.start)
  model.thinned_is_silent(empty, empty.start - longest_memory, empty.start)
}

proof fn the_past_stays(history: History, block: [i16]) {
  spec end = history.end()
  claim last_samples(history.then(block), end) == last_samples(history, end)
  claim last_mixed(history.then(block), end) == last_mixed(history, end)
  claim last_thinned(history.then(block), end) == last_thinned(history, end)

  model.mixed_agrees(history, history.then(block), end - longest_memory, end)
}

proof fn mixer_follows(
  history: History,
  end: Int,
  transformer: hilbert.Transformer,
  mixed: mixer.Mixed,
) {
  require transformer.window[..] == last_samples(history, end + block_size)
  require every n in 0..block_size {
    transformer.quadrature[n] == hilbert.output_for(hilbert.around(transformer.window, n))
  }

  spec angle = angle_at(history.dial, head_start + end)

  require every n in 0..block_size {
    mixed.at(n) == mixer.pair_at(transformer.in_phase(), transformer.quadrature, n)
      .rotated(angle +% angle_at(history.dial, n), oscillator.rounds)
  }

  claim mixed.points() == history.mixed_run(end - hilbert.delay, block_size)

  prove every n in 0..block_size { mixed.at(n) == history.mixed(end - hilbert.delay + n) } by {
    oscillator.angles_add(history.dial, head_start + end, n)
    prove hilbert.around(transformer.window, n)
      == history.samples(end - hilbert.delay + n - hilbert.reach, 2 * hilbert.reach + 1)
  }
}

proof fn coarse_follows(history: History, end: Int, input: [Point], output: [Point]) {
  require input == last_mixed(history, end) + history.mixed_run(end - hilbert.delay, block_size)
  require output.size == block_size / coarse.stride and every n in 0..output.size {
    output[n] == coarse.output_for(input[coarse.stride * n..coarse.stride * n + coarse.tap_count])
  }

  claim output == history.thinned_run(end - coarse_delay, output.size)
  claim input[block_size..] == last_mixed(history, end + block_size)

  prove every n in 0..output.size {
    output[n] == history.thinned(end - coarse_delay + coarse.stride * n)
  } by {
    spec at = coarse.stride * n
    prove input[at..at + coarse.tap_count]
      == history.mixed_run(end - coarse_delay + at - coarse.reach - 1, coarse.tap_count)
  }
}

proof fn sharp_follows(history: History, end: Int, input: [Point], output: [Audio]) {
  spec count = 2 * audio_block_size

  require input
    == last_thinned(history, end)[count..] + history.thinned_run(end - coarse_delay, count)
  require output.size == audio_block_size and every n in 0..output.size {
    output[n] == sharp.output_for(input[2 * (n + 1)..2 * (n + 1) + sharp.tap_count], history.boost)
  }

  claim input == last_thinned(history, end + block_size)
  claim every n in 0..output.size { output[n] == history.heard(end + thinning * (n - delay)) }
}
