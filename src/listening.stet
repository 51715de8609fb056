// Streams sound through the detector and the trace.
//
// A stretch of listening is cut into parts, and each core hears a part at a time, with a detector
// of its own. That starts a little early, which is enough to give just the audio that one detector
// would.
must only panic explicitly

import cores
import ./call
import ./detector { Detector, Dial }
import ./meadow { Meadow }
import ./signal { Hertz, Phase, audio_rate, block_size, meadow_rate, thinning }
import ./sine
import ./trace { Column, Trace }

// A WAV file can hold a little more than a day of the audio.
pub type Seconds = Int where 1 <= it <= 86_400
pub type ChunkSize = Int where 1 <= it <= meadow_rate

pub const usual_chunk_size = 16_384

// What the microphone hears. A steady tone is for checking the detector.
pub type Source = meadow(Meadow) | tone(Oscillator)

pub type Oscillator { step: Phase, phase: Phase = 0 }

pub fn meadow_source(take field: Meadow) -> Source { :meadow(field) }

pub fn tone_source(frequency: Hertz) -> Source {
  :tone(Oscillator { step: signal.phase_step(frequency) })
}

fn Source.fill(edit self, edit samples: [i16]) {
  match edit self {
    :meadow(meadow) => meadow.fill(edit samples)
    :tone(oscillator) => oscillator.fill(edit samples)
  }
}

fn Source.skip(edit self, count: Size) {
  match edit self {
    :meadow(meadow) => meadow.skip(count)
    :tone(oscillator) => oscillator.phase = oscillator.phase +% (oscillator.step *% u32.wrap(count))
  }
}

simd fn Oscillator.fill(edit self, edit samples: [i16]) {
  (phase, step) = (@phase, @step)
  whole = samples.size / 32 * 32
  for at in 0..whole by 32 {
    first = phase +% (step *% u32.wrap(at))
    var angles = [u16(0); 32], row = [i16(0); 32]
    for k in 0..32 { angles[k] = u16((first +% (step *% u32(k))) >> 16) }
    for k in 0..32 { row[k] = sine.wave<call.loudest>(angles[k], call.loudest) }
    for k in 0..32 { samples[at + k] = row[k] }
  }

  for n in whole..samples.size {
    samples[n] = call.wave(phase +% (step *% u32.wrap(n)), call.loudest)
  }

  @phase = phase +% (step *% u32.wrap(samples.size))
}

// A stretch of listening with the dial left alone, which follows `start_second` seconds of others.
pub data Stretch {
  dial: Dial,
  seconds: Seconds,
  start_second: Elapsed = 0,
  chunk_size: ChunkSize = usual_chunk_size,
}

pub type Elapsed = Int where 0 <= it <= 86_400

// A number of audio samples.
type Position = Int where 0 <= it <= 86_400 * audio_rate

// How many audio samples a part's detector makes before those that it's for.
const run_up = detector.reach.ceil_div(thinning) + trace.lead_in

// The audio from `from` to `to`. Its source is at the start of the run-up.
data Part { source: Source, from: Position, to: Position } where from <= to

// A part's audio, after the trace's lead-in.
data Heard { from: Position, audio: List<i16>, columns: List<Column> }
  where audio.size >= trace.lead_in

fn run_up_start(from: Position) -> Position { max(from - run_up, 0) }

// Deals out a stretch's parts. Its source is at the start of the next one's run-up.
type Dealer { source: Source, from: Position = 0, total: Position, part_size: Position }

// Each part repeats a little of the work, so they're long, unless that would leave cores idle.
fn Dealer.new(take source: Source, seconds: Seconds) -> Dealer {
  columns = min(4 * seconds, trace.columns_a_second)
  Dealer { source, total: seconds * audio_rate, part_size: columns * trace.column_size }
}

fn Dealer.next(edit self) -> Part? {
  if @from >= @total { return none }
  part = Part { source: @source, from: @from, to: min(@from + @part_size, @total) }

  // After the last part, the source is left at the end of the stretch.
  next_start = if part.to < @total { run_up_start(part.to) } else { part.to }
  @source.skip(thinning * (next_start - run_up_start(part.from)))
  @from = part.to
  part
}

fn Part.hear(take self, stretch: Stretch) -> Heard {
  start = run_up_start(@from)
  left = thinning * (stretch.seconds * audio_rate - start)
  needed = (thinning * (@to - start) + detector.reach).round_up(block_size)
  total = max(min(needed, left), 0)

  // There's silence before the first part, and after the last.
  var listener = Detector(stretch.dial, thinning * start)
  var audio = List.filled(run_up - (@from - start), i16(0))
  audio.reserve(needed / thinning + 3 * signal.audio_block_size)
  var chunk = List.filled(min(stretch.chunk_size, total), i16(0))
  for at in 0..total by stretch.chunk_size {
    chunk.truncate(total - at)
    @source.fill(edit chunk)
    listener.feed(chunk, edit audio)
  }

  if needed > left { listener.finish(edit audio) }
  audio.truncate(run_up + @to - @from)
  if audio.size < run_up { panic("the detector has been fed past the part's end") }
  audio.remove_range(0, run_up - trace.lead_in)
  columns = trace.columns_of(audio)
  Heard { from: @from, audio, columns }
}

// Listens to the source's next seconds, and passes on the audio and the trace in order, as they're
// made. With the audio comes the number of samples before it, counting those of the earlier
// stretches.
// Returns the source as it is at the end.
pub fn listen<E: Copy>(
  take source: Source,
  stretch: Stretch,
  emit: concurrent fn(Size, [i16], Str) fails E,
) -> Source {
  earlier = stretch.start_second * audio_rate
  (_, dealer) = cores.fold_stream(
    Dealer(source, stretch.seconds),
    Dealer.next,
    :in_order,
    Trace(stretch.dial, stretch.start_second),
    (take part) => part.hear(stretch),
    (edit drawing, take heard) => {
      audio = heard.audio[trace.lead_in..]
      var text = ""
      drawing.feed(heard.columns, edit text)
      if heard.from + audio.size == stretch.seconds * audio_rate { drawing.finish(edit text) }
      emit(earlier + heard.from, audio, text)
    },
  )
  dealer.source
}
