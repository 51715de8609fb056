// Why a part's clip gives just the audio that one detector would, for the whole file.
part of listening

// Whether a part's audio and its lead-in are the same as the whole file's, in their place.
spec fn Part.is_from(self, whole: History) -> Bool {
  every position in @cut.from - trace.lead_in..@cut.to {
    audio_at(@cut.stretch.whole(@origin), position)
      == audio_at(whole, @cut.stretch.earlier() + position)
  }
}

proof fn clip_sounds_the_same(part: Part, rate: Rate, sound: [i16], input: [i16], clip: [i16]) {
  spec whole = whole_file(part.cut.stretch, rate, sound)
  spec own = part.cut.stretch.whole(part.origin)
  spec time = thinning * (part.cut.stretch.earlier() + part.cut.from)
  spec first = (part.cut.stretch.earlier() + part.cut.from) * rate.hertz / audio_rate

  require part.cut.stretch.fits(rate, sound.size)
  require clip.size == thinning * (part.cut.to - part.cut.from) + overlap
    and part.cut.to - part.cut.from <= clip_size
  require part.origin == :clip(range_list(0, thinning * part.cut.from).map(_ => i16(0)) + clip)
  require input.size == resampler.input_size(rate, clip.size)
  require every n in 0..input.size { input[n] == (sound.get(first - resampler.lead + n) else 0) }
  require every n in 0..clip.size {
    clip[n] == resampler.output_at(rate, input, resampler.lead, n)
  }

  claim part.is_from(whole)

  spec end = time + thinning * (part.cut.to - part.cut.from + 2 * run_up)
  prove every at in time..end { own.sample(at) == whole.sample(at) } by {
    resampler.excerpt_gives_the_same(rate, sound, input, first, time, at - time)
  }

  model.heard_agrees(own, whole, time, end)
}
