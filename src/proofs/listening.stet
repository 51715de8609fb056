// Why a part's own detector gives just the audio that one detector would, for the whole stretch.
part of listening

// What a detector has been given, if its part begins at `start`, and it has had `count` samples.
spec fn excerpt(whole: History, start: Int, count: Int) -> History {
  time = whole.start + thinning * start
  History { ..whole, start: time, input: whole.samples(time, count) }
}

// Whether the outlet has the stretch's audio, apart from the start of the run-up, and has drawn its
// columns from `first` on.
spec fn Outlet.follows(self, whole: History, first: Int) -> Bool {
  has_columns(whole, first, @from, @columns)
    and @from <= @to
    and (@from == @to or (@from - first) % trace.column_size == 0)
    and every n in run_up - trace.lead_in..@audio.size {
      @audio[n] == audio_at(whole, @from - run_up + n)
    }
}

proof fn chunk_comes_next(stretch: Stretch, origin: Sound, start: Int, at: Int, chunk: [i16]) {
  spec whole = stretch.whole(origin)
  spec time = thinning * start + at

  require start >= 0 and at >= 0 and time + chunk.size <= whole.input.size
  require every n in 0..chunk.size { chunk[n] == origin.after(time).sample(n) }

  claim excerpt(whole, start, at).then(chunk) == excerpt(whole, start, at + chunk.size)
  claim origin.after(time).after(chunk.size) == origin.after(time + chunk.size)

  sound_resumes(origin, time, chunk.size)
  prove every n in 0..chunk.size { chunk[n] == whole.sample(whole.start + time + n) } by {
    sound_resumes(origin, time, n)
  }
}

// Once it's past the run-up, a part's audio is the stretch's, as far as its input reaches.
proof fn excerpt_sounds_the_same(whole: History, start: Int, count: Int, to: Int) {
  require count >= 0
  require thinning * (to - 1) + model.heard_reach < count or to == 0

  spec own = excerpt(whole, start, count)
  claim every n in run_up - trace.lead_in..to {
    own.heard(own.start + thinning * n) == audio_at(whole, start - run_up + n)
  }

  model.heard_agrees(own, whole, own.start, own.start + count)
}
