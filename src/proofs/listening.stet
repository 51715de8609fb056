// Why a part's own detector gives just the audio that one detector would, for the whole stretch.
part of listening

// What a detector has been given, if it began at audio sample `start`, and has had `count` samples.
spec fn excerpt(whole: History, start: Int, count: Int) -> History {
  History {
    dial: whole.dial,
    start: thinning * start,
    input: whole.samples(thinning * start, count),
  }
}

// Whether the outlet has the stretch's audio, apart from the start of the run-up, and has drawn its
// columns from `first` on.
spec fn Outlet.follows(self, whole: History, first: Int) -> Bool {
  has_columns(whole, first, @from, @columns)
    and @from <= @to
    and (@to - @from) % trace.column_size == 0
    and every n in run_up - trace.lead_in..@audio.size {
      @audio[n] == audio_at(whole, @from - run_up + n)
    }
}

proof fn chunk_comes_next(stretch: Stretch, origin: Sound, start: Int, at: Int, chunk: [i16]) {
  spec whole = stretch.whole(origin)
  spec time = thinning * start + at

  require start >= 0 and at >= 0 and time + chunk.size <= thinning * stretch.size()
  require every n in 0..chunk.size { chunk[n] == origin.after(time).sample(n) }

  claim excerpt(whole, start, at).then(chunk) == excerpt(whole, start, at + chunk.size)
  claim origin.after(time).after(chunk.size) == origin.after(time + chunk.size)

  sound_resumes(origin, time, chunk.size)
  prove every n in 0..chunk.size { chunk[n] == whole.sample(time + n) } by {
    sound_resumes(origin, time, n)
  }
}

// Once it's past the run-up, a part's audio is the stretch's, as far as its input reaches.
proof fn excerpt_sounds_the_same(whole: History, start: Int, count: Int, to: Int) {
  spec is_last = thinning * start + count == whole.input.size

  require whole.start == 0 and start >= 0 and count >= 0
  require is_last or thinning * (to - 1) + model.heard_reach < count or to == 0

  spec own = excerpt(whole, start, count)
  spec first = if start == 0 { 0 } else { run_up - trace.lead_in }
  claim every n in first..to {
    own.heard(own.start + thinning * n) == audio_at(whole, start + n)
  }

  model.heard_agrees(
    own,
    whole,
    own.start + thinning * first - model.heard_reach,
    own.start + if is_last { thinning * to + model.heard_reach } else { count },
  )
}
