// Listening to a file. Each part reads its own clip of it, and is then heard like any other.
part of listening

// What one detector would be given, to hear a file's whole sound. Of the stretch, only its dial and
// its boost have a part in it.
spec fn whole_file(stretch: Stretch, rate: Rate, sound: [i16]) -> History {
  History {
    dial: stretch.dial,
    boost: stretch.boost,
    start: 0,
    input: range_list(0, sound.size * meadow_rate / rate.hertz)
      .map(time => i16.wrap(resampler.output_at(rate, sound, 0, time))),
  }
}

// How many audio samples come before it.
spec fn Stretch.earlier(self) -> Int { @start_second * audio_rate }

// Whether it's within the audio of a file that has this many samples.
pub spec fn Stretch.fits(self, rate: Rate, size: Int) -> Bool {
  @earlier() + @size + 2 * run_up <= size * audio_rate / rate.hertz
}

// Returns the stretch that leaves out a file's first seconds and lasts no longer than `most`, or
// none if there's no audio in that.
pub fn stretch_of(
  file: Track,
  dial: Dial,
  start_second: StartSecond,
  most: Seconds?,
  chunk_size: ChunkSize,
  gain: Gain,
) -> Stretch? {
  spec rest = file.size * 24_000 / file.rate.hertz - 184 - start_second * 24_000
  claim (result is none) == (rest <= 0)
  claim if result is some(stretch) {
    stretch.size == (if most is some(seconds) { min(rest, seconds * 24_000) } else { rest })
      and stretch.dial == dial
      and stretch.start_second == start_second
      and stretch.boost == (if file.rate is :full { gain } else { 4 * gain })
  }

  // It stops as far short of the end as it starts in, so that neither end clicks.
  left = file.size * audio_rate / file.rate.hertz - 2 * run_up - start_second * audio_rate
  if left <= 0 { return none }
  size = if most is some(seconds) { min(left, seconds * audio_rate) } else { left }
  Stretch { dial, size, start_second, chunk_size, boost: gain * resampler.boost_for(file.rate) }
}

// A clip is held whole, so these parts are only a quarter of a second long.
const clip_size = 8 * trace.column_size

// The audio from `from` to `to`, before its clip has been read.
type Cut { stretch: Stretch, from: Position, to: Position } where from <= to <= from + clip_size
  claim @from % trace.column_size == 0 and @stretch.can_cut_at(@to)

type Cutter { stretch: Stretch, from: Position = 0 }
  claim @stretch.can_cut_at(@from)

fn Cutter.next(edit self) -> Cut? {
  // Each part starts where the last ended, and they only stop at the end of the stretch.
  claim (result is none) == (old @from == @stretch.size) and @stretch == old @stretch
  claim if result is some(cut) {
    cut.stretch == @stretch and cut.from == old @from and cut.from < cut.to and cut.to == @from
  } else {
    @from == old @from
  }

  if @from >= @stretch.size { return none }
  cut = Cut { stretch: @stretch, from: @from, to: min(@from + clip_size, @stretch.size) }
  @from = cut.to
  cut
}

fn read_part(file: Track, cut: Cut) -> Part {
  claim if succeeds {
    result.stretch == cut.stretch and result.from == cut.from and result.to == cut.to
  }

  claim every contents: List<u8> {
    if succeeds and file.holds(contents) and cut.stretch.fits(file.rate, file.size) {
      result.is_from(whole_file(cut.stretch, file.rate, file.samples(contents)))
    }
  }

  (stretch, from, to) = (cut.stretch, cut.from, cut.to)
  count = thinning * (to - from) + overlap

  // At any rate, a column starts on one of the file's own samples.
  first = (stretch.start_second * audio_rate + from) * file.rate.hertz / audio_rate
  input = file.read(first - resampler.lead, resampler.input_size(file.rate, count))
  samples = resampler.resample(file.rate, input, count)
  spec origin = Sound.clip(range_list(0, thinning * from).map(_ => i16(0)) + samples)
  spec clip = samples
  part = Part { stretch, origin: proof_only(origin), source: :clip(Clip { samples }), from, to }
  prove every contents: List<u8> {
    if file.holds(contents) and stretch.fits(file.rate, file.size) {
      part.is_from(whole_file(stretch, file.rate, file.samples(contents)))
    }
  } by {
    if file.holds(contents) and stretch.fits(file.rate, file.size) {
      clip_sounds_the_same(part, file.rate, file.samples(contents), input, clip)
    }
  }

  part
}

fn Cut.hear(self, file: Track, save: fn(Position, [i16]) fails io.Error) -> Heard {
  // It passes on all of its own audio and nothing else, and that's just what one detector would
  // give for the whole file. So are its columns.
  spec fits = @stretch.fits(file.rate, file.size)
  spec earlier = @stretch.earlier()
  claim before pass_on(position, piece, _) {
    @from <= position <= @to - piece.size and every contents: List<u8> {
      if fits and file.holds(contents) {
        piece == saved_from(
          whole_file(@stretch, file.rate, file.samples(contents)),
          earlier + position,
          piece.size,
        )
      }
    }
  }

  claim if succeeds {
    result.to == @to and every n in @from..@to { is_passed_on(n) }
  }

  claim every contents: List<u8> {
    if succeeds and fits and file.holds(contents) {
      has_columns(
        whole_file(@stretch, file.rate, file.samples(contents)),
        earlier + @from,
        earlier + @to,
        result.columns,
      )
    }
  }

  read_part(file, self).hear(save)
}

// Listens to a stretch of a file. `save` and `report` are as for `listen`, except that their
// numbers count from the start of this stretch.
pub fn replay(
  file: Track,
  stretch: Stretch,
  save: concurrent fn(Size, [i16]) fails io.Error,
  report: concurrent fn(Size, Str) fails io.Error,
) {
  proved require stretch.fits(file.rate, file.size)

  _ = hear_cuts(file, stretch, save, report)
}

fn hear_cuts(
  file: Track,
  stretch: Stretch,
  save: concurrent fn(Size, [i16]) fails io.Error,
  report: concurrent fn(Size, Str) fails io.Error,
) -> Drawing {
  proved require stretch.fits(file.rate, file.size)

  // Every part is heard, and the trace gets just this stretch of the whole file's columns, in
  // order.
  claim every contents: List<u8> {
    if succeeds and file.holds(contents) { result.shows(file, contents, stretch, stretch.size) }
  }

  (drawn, cutter) = cores.fold_stream(
    Cutter { stretch },
    Cutter.next,
    :in_order,
    Drawing { trace: Trace(stretch.dial, stretch.start_second) },
    cut => cut.hear(file, (position, audio) => save(position, audio)),
    (edit drawing, take heard) => {
      text = drawing.add(heard, stretch)
      if not text.is_empty() or heard.to == stretch.size { report(heard.to, text) }
    },
  )

  // The drawing keeps up with the cutter.
  prove every contents: List<u8> {
    if file.holds(contents) { drawn.shows(file, contents, cutter.stretch, cutter.from) }
  }

  drawn
}

// Whether it has had the columns of a stretch of the file, as far as `to`.
spec fn Drawing.shows(self, file: Track, contents: [u8], stretch: Stretch, to: Int) -> Bool {
  whole = whole_file(stretch, file.rate, file.samples(contents))
  has_columns(whole, stretch.earlier(), stretch.earlier() + to, @columns)
}

// A file that holds what the microphone picked up has the same audio as listening live, at any dial
// and as far as its audio goes. So has the lead-in of its first column. Nothing calls this: it's
// here for its claim.
pub proof fn saved_night_sounds_the_same(origin: Sound, count: Int, live: Stretch) {
  spec saved = range_list(0, count).map(n => origin.sample(n))

  require count >= 0 and live.start_second == 0 and live.fits(:full, count)

  claim every position in -trace.lead_in..live.size {
    audio_at(whole_file(live, :full, saved), position) == audio_at(live.whole(origin), position)
  }

  model.heard_agrees(
    whole_file(live, :full, saved),
    live.whole(origin),
    0,
    thinning * (live.size + 2 * run_up),
  )
}
