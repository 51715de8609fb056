// Listening to a file. Each part reads its own clip of it, and is then heard like any other.
part of listening

// What one detector would be given, to hear a file's whole sound. Of the stretch, only its dial and
// its boost have a part in it.
spec fn whole_file(stretch: Stretch, rate: Rate, sound: [i16]) -> History {
  History {
    dial: stretch.dial,
    boost: stretch.boost,
    start: 0,
    input: range_list(0, sound.size * meadow_rate / rate.hertz)
      .map(time => i16.wrap(resampler.output_at(rate, sound, 0, time))),
  }
}

// How many audio samples come before it.
spec fn Stretch.earlier(self) -> Int { @start_second * audio_rate }

// Whether it's within the audio of a file that has this many samples.
pub spec fn Stretch.fits(self, rate: Rate, size: Int) -> Bool {
  @earlier() + @size + 2 * run_up <= size * audio_rate / rate.hertz
}

// Returns the stretch that leaves out a file's first seconds and lasts no longer than `most`, or
// none if there's no audio in that.
pub fn stretch_of(
  file: Track,
  dial: Dial,
  start_second: StartSecond,
  most: Seconds?,
  chunk_size: ChunkSize,
  gain: Gain,
) -> Stretch? {
  spec rest = file.size * 24_000 / file.rate.hertz - 184 - start_second * 24_000
  claim (result is none) == (rest <= 0)
  claim if result is some(stretch) {
    stretch.size == (if most is some(seconds) { min(rest, seconds * 24_000) } else { rest })
      and stretch.dial == dial
      and stretch.start_second == start_second
      and stretch.boost == (if file.rate is :full { gain } else { 4 * gain })
  }

  // It stops as far short of the end as it starts in, so that neither end clicks.
  left = file.size * audio_rate / file.rate.hertz - 2 * run_up - start_second * audio_rate
  if left <= 0 { return none }
  size = if most is some(seconds) { min(left, seconds * audio_rate) } else { left }
  Stretch { dial, size, start_second, chunk_size, boost: gain * resampler.boost_for(file.rate) }
}

// A clip is held whole, so these parts are only a quarter of a second long.
const clip_columns = 8
const clip_size = clip_columns * trace.column_size

type ClipCut = Cut where it.to <= it.from + clip_size

fn Cutter.next_for_clip(edit self) -> ClipCut? {
  claim @has_cut(old self, result)

  @next(clip_columns)
}

fn read_part(file: Track, cut: ClipCut) -> Part {
  claim if succeeds { result.cut == cut }
  claim every contents: List<u8> {
    if succeeds and file.holds(contents) and cut.stretch.fits(file.rate, file.size) {
      result.is_from(whole_file(cut.stretch, file.rate, file.samples(contents)))
    }
  }

  (stretch, from, to) = (cut.stretch, cut.from, cut.to)
  count = thinning * (to - from) + overlap

  // At any rate, a column starts on one of the file's own samples.
  first = (stretch.start_second * audio_rate + from) * file.rate.hertz / audio_rate
  input = file.read(first - resampler.lead, resampler.input_size(file.rate, count))
  samples = resampler.resample(file.rate, input, count)
  spec origin = Sound.clip(range_list(0, thinning * from).map(_ => i16(0)) + samples)
  spec clip = samples
  part = Part { cut, origin: proof_only(origin), source: :clip(Clip { samples }) }
  prove every contents: List<u8> {
    if file.holds(contents) and stretch.fits(file.rate, file.size) {
      part.is_from(whole_file(stretch, file.rate, file.samples(contents)))
    }
  } by {
    if file.holds(contents) and stretch.fits(file.rate, file.size) {
      clip_sounds_the_same(part, file.rate, file.samples(contents), input, clip)
    }
  }

  part
}

fn hear_clip(file: Track, cut: ClipCut, save: fn(Position, [i16]) fails io.Error) -> Heard {
  // It passes on all of its own audio and nothing else, and that's just what one detector would
  // give for the whole file. So are its columns.
  spec fits = cut.stretch.fits(file.rate, file.size)
  spec earlier = cut.stretch.earlier()
  claim before pass_on(position, piece, _) {
    cut.from <= position <= cut.to - piece.size and every contents: List<u8> {
      if fits and file.holds(contents) {
        piece == saved_from(
          whole_file(cut.stretch, file.rate, file.samples(contents)),
          earlier + position,
          piece.size,
        )
      }
    }
  }

  claim if succeeds {
    result.to == cut.to and every n in cut.from..cut.to { is_passed_on(n) }
  }

  claim every contents: List<u8> {
    if succeeds and fits and file.holds(contents) {
      has_columns(
        whole_file(cut.stretch, file.rate, file.samples(contents)),
        earlier + cut.from,
        earlier + cut.to,
        result.columns,
      )
    }
  }

  read_part(file, cut).hear(save)
}

// Listens to a stretch of a file. `save` and `report` are as for `listen`, except that their
// numbers count from the start of this stretch.
pub fn replay(
  file: Track,
  stretch: Stretch,
  save: concurrent fn(Size, [i16]) fails io.Error,
  report: concurrent fn(Size, Str) fails io.Error,
) {
  proved require stretch.fits(file.rate, file.size)

  _ = hear_cuts(file, stretch, save, report)
}

// This is apart from `hear_parts`, since a source has to be dealt out in order, while the cores can
// all read their clips at once. Its claim differs too, and is about any contents of the file.
fn hear_cuts(
  file: Track,
  stretch: Stretch,
  save: concurrent fn(Size, [i16]) fails io.Error,
  report: concurrent fn(Size, Str) fails io.Error,
) -> Drawing {
  proved require stretch.fits(file.rate, file.size)

  // Every part is heard, and the trace gets just this stretch of the whole file's columns, in
  // order.
  claim every contents: List<u8> {
    if succeeds and file.holds(contents) { result.shows(file, contents, stretch, stretch.size) }
  }

  (drawn, cutter) = cores.fold_stream(
    Cutter { stretch },
    Cutter.next_for_clip,
    :in_order,
    Drawing(stretch),
    cut => hear_clip(file, cut, (position, audio) => save(position, audio)),
    (edit drawing, take heard) => {
      if drawing.add(heard, stretch) is some(text) { report(heard.to, text) }
    },
  )

  // The drawing keeps up with the cutter.
  prove every contents: List<u8> {
    if file.holds(contents) { drawn.shows(file, contents, cutter.stretch, cutter.from) }
  }

  drawn
}

// Whether it has had the columns of a stretch of the file, as far as `to`.
spec fn Drawing.shows(self, file: Track, contents: [u8], stretch: Stretch, to: Int) -> Bool {
  whole = whole_file(stretch, file.rate, file.samples(contents))
  has_columns(whole, stretch.earlier(), stretch.earlier() + to, @columns)
}

// A file that holds what the microphone picked up has the same audio as listening live, at any dial
// and as far as its audio goes. So has the lead-in of its first column. Nothing calls this: it's
// here for its claim.
pub proof fn saved_night_sounds_the_same(origin: Sound, count: Int, live: Stretch) {
  spec saved = range_list(0, count).map(n => origin.sample(n))

  require count >= 0 and live.start_second == 0 and live.fits(:full, count)

  claim every position in -trace.lead_in..live.size {
    audio_at(whole_file(live, :full, saved), position) == audio_at(live.whole(origin), position)
  }

  model.heard_agrees(
    whole_file(live, :full, saved),
    live.whole(origin),
    0,
    thinning * (live.size + 2 * run_up),
  )
}
