// Listening to a file. Each part reads its own clip of it, and is then heard like any other.
part of listening

// Returns the stretch that leaves out a file's first seconds and lasts no longer than `most`, or
// none if there's no audio in that.
pub fn stretch_of(
  file: Track,
  dial: Dial,
  start_second: Elapsed,
  most: Seconds?,
  chunk_size: ChunkSize,
) -> Stretch? {
  spec rest = file.size * 24_000 / file.rate.hertz - 184 - start_second * 24_000
  claim (result is none) == (rest <= 0)
  claim if result is some(stretch) {
    stretch.size == (if most is some(seconds) { min(rest, seconds * 24_000) } else { rest })
      and stretch.dial == dial
      and stretch.start_second == start_second
      and stretch.boost == resampler.boost_for(file.rate)
  }

  // It stops as far short of the end as it starts in, so that neither end clicks.
  left = file.size * audio_rate / file.rate.hertz - 2 * run_up - start_second * audio_rate
  if left <= 0 { return none }
  size = if most is some(seconds) { min(left, seconds * audio_rate) } else { left }
  Stretch { dial, size, start_second, chunk_size, boost: resampler.boost_for(file.rate) }
}

// A clip is held whole, so these parts are only a quarter of a second long.
const clip_size = 8 * trace.column_size

// The audio from `from` to `to`, before its clip has been read.
type Cut { stretch: Stretch, from: Position, to: Position } where from <= to <= from + clip_size
  claim @from % trace.column_size == 0 and @stretch.can_cut_at(@to)

type Cutter { stretch: Stretch, from: Position = 0 }
  claim @stretch.can_cut_at(@from)

fn Cutter.next(edit self) -> Cut? {
  if @from >= @stretch.size { return none }
  cut = Cut { stretch: @stretch, from: @from, to: min(@from + clip_size, @stretch.size) }
  @from = cut.to
  cut
}

fn read_part(file: Track, cut: Cut) -> Part {
  (stretch, from, to) = (cut.stretch, cut.from, cut.to)
  count = thinning * (to - from) + overlap

  // At any rate, a column starts on one of the file's own samples.
  first = (stretch.start_second * audio_rate + from) * file.rate.hertz / audio_rate
  input = file.read(first - resampler.lead, resampler.input_size(file.rate, count))
  samples = resampler.resample(file.rate, input, count)
  spec origin = Sound.clip(range_list(0, thinning * from).map(_ => i16(0)) + samples)
  Part { stretch, origin: proof_only(origin), source: :clip(Clip { samples }), from, to }
}

// Listens to a stretch of a file. `save` and `report` are as for `listen`, except that their
// numbers count from the start of this stretch.
pub fn replay(
  file: Track,
  stretch: Stretch,
  save: concurrent fn(Size, [i16]) fails io.Error,
  report: concurrent fn(Size, Str) fails io.Error,
) {
  _ = cores.fold_stream(
    Cutter { stretch },
    Cutter.next,
    :in_order,
    Drawing { trace: Trace(stretch.dial, stretch.start_second) },
    cut => read_part(file, cut).hear((position, audio) => save(position, audio)),
    (edit drawing, take heard) => {
      text = drawing.add(heard, stretch)
      if not text.is_empty() or heard.to == stretch.size { report(heard.to, text) }
    },
  )
}
