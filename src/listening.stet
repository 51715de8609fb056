// Streams sound through the detector and the trace.
//
// A stretch of listening is cut into parts, and each core hears a part at a time, with a detector
// of its own. That starts a little early and ends a little late, which is enough to give just the
// audio of a detector that's never switched off. One that began or ended in silence would click.
//
// This file hears a part, and joins up the parts' columns. cutting.stet says where the parts begin
// and end, and each gets its sound from a source in live.stet, or from a file in replay.stet.
must only panic explicitly

part cutting, live, replay, proofs/listening, proofs/replay

import cores
import io
import ./detector { Detector, Dial }
import ./model { History }
import ./pieces { Position, is_passed_on, pass_on }
import ./resampler
import ./signal { Audio, Boost, Gain, Rate, audio_rate, block_size, meadow_rate, thinning }
import ./sources { Clip, Sound, Source, sound_resumes }
import ./trace { Column, Trace }
import ./track { Track }

// A WAV file can hold a little more than a day of the audio.
pub type Seconds = Int where 1 <= it <= 86_400
pub type ChunkSize = Int where 1 <= it <= meadow_rate

pub const usual_chunk_size = 16_384

// A stretch of listening with the dial left alone, which follows `start_second` seconds of others.
pub data Stretch {
  dial: Dial,
  size: Position,  // A recording's may end partway through a column.
  start_second: StartSecond = 0,
  chunk_size: ChunkSize = usual_chunk_size,
  boost: Boost = 1,
}

pub type StartSecond = Int where 0 <= it <= 86_400

// How many audio samples a part's detector makes before those that it's for. A stretch's
// first part has a run-up too, so its audio begins that far into the source's sound.
const run_up = detector.reach.ceil_div(thinning) + trace.lead_in

// No part's detector takes more of the source's samples than this, beyond the part's own length.
const overlap = thinning * run_up + detector.reach + block_size

// What one detector would be given, to hear the whole stretch. The chunk size has no part in it.
spec fn Stretch.whole(self, origin: Sound) -> History {
  History {
    dial: @dial,
    boost: @boost,
    start: @start_second * meadow_rate,
    input: range_list(0, thinning * @size + overlap).map(n => origin.sample(n)),
  }
}

// That detector's audio, which is numbered from the end of its run-up.
spec fn audio_at(whole: History, position: Int) -> Int {
  whole.heard(whole.start + thinning * (run_up + position))
}

spec fn audio_from(whole: History, position: Int, size: Int) -> [Int] {
  range_list(0, size).map(n => audio_at(whole, position + n))
}

spec fn saved_from(whole: History, position: Int, size: Int) -> [i16] {
  range_list(0, size).map(n => model.saved(audio_at(whole, position + n)))
}

// Whether these are all the whole columns of that audio, between two positions. They're of the
// audio as it's heard, with no limit, and not as it's saved.
spec fn has_columns(whole: History, from: Int, to: Int, columns: [Column]) -> Bool {
  columns.size == (to - from) / trace.column_size and every n, column in columns {
    trace.is_column(
      column,
      audio_from(whole, from + n * trace.column_size - trace.lead_in, trace.column_span),
    )
  }
}

// A cut of a stretch that began with the sound `origin`, and a source to hear it from.
type Part { cut: Cut, origin: ProofOnly<Sound>, source: Source }
  // Its source is at the start of the run-up.
  claim @source.sound() == @origin.after(thinning * @cut.from)

// A part passes on its audio in pieces, so it takes little memory however long it is.
const piece_size = audio_rate

// The audio from `from` on hasn't been passed on yet, and is kept after a run-up.
data Outlet { from: Position, to: Position, audio: List<Audio> = [], columns: List<Column> = [] }

// Passes on the whole columns of audio that are waiting, or all the rest if that's the part's end.
fn Outlet.empty<E>(
  edit self,
  save: fn(Position, [i16]) fails E,
  whole: ProofOnly<History>,
  first: ProofOnly<Int>,
) {
  proved require @follows(whole, first)
  claim before pass_on(position, piece, _) {
    piece == saved_from(whole, position, piece.size)
      and old @from <= position <= old @to - piece.size
  }

  claim if succeeds {
    every n in old @from..@from { is_passed_on(n) }
  }

  claim if succeeds {
    @follows(whole, first)
      and @to == old @to
      and @from >= old @from
      and @from + @audio.size == old @from + old @audio.size
  }

  claim if succeeds and old @from + old @audio.size - run_up >= @to { @from == @to }

  (waiting, left) = (@audio.size - run_up, @to - @from)
  size = if waiting >= left { left } else { waiting / trace.column_size * trace.column_size }
  if size <= 0 { return }
  pass_on(@from, limited(@audio[run_up..run_up + size]), save)
  drawn = @audio[run_up - trace.lead_in..run_up + size]
  more = trace.columns_of(drawn)
  @columns.append(more)
  @audio.remove_range(0, size)
  @from += size
}

// Holds each sample within 16 bits.
simd fn limited(audio: [Audio]) -> List<i16> {
  claim result.size == audio.size
  claim every n, sample in audio { result[n] == model.saved(sample) }

  var samples = List.filled(audio.size, i16(0))
  for n, sample in audio { samples[n] = i16(sample.clamp(-32_768, 32_767)) }
  samples
}

data Heard { to: Position, columns: List<Column> }

fn Part.hear<E>(self, save: fn(Position, [i16]) fails E) -> Heard {
  // It passes on all of its own audio and nothing else, and that's just what one detector would
  // give for the whole stretch. So are its columns.
  spec whole = @cut.stretch.whole(@origin)
  claim before pass_on(position, piece, _) {
    piece == saved_from(whole, position, piece.size)
      and @cut.from <= position <= @cut.to - piece.size
  }

  claim if succeeds {
    every n in @cut.from..@cut.to { is_passed_on(n) }
  }

  claim if succeeds {
    result.to == @cut.to and has_columns(whole, @cut.from, @cut.to, result.columns)
  }

  (stretch, from, to) = (@cut.stretch, @cut.from, @cut.to)
  start = stretch.start_second * meadow_rate + thinning * from
  total = (thinning * (run_up + to - from) + detector.reach).round_up(block_size)
  var source = copy @source, listener = Detector(stretch.dial, start, stretch.boost)
  var outlet = Outlet { from, to }
  outlet.audio.reserve(piece_size + 2 * usual_chunk_size / thinning)
  var chunk = List.filled(min(stretch.chunk_size, total), i16(0)), at: Size = 0
  while at < total {
    // The detector has had the stretch's samples from the run-up on, and the outlet has its audio.
    invariant at <= total and listener.history() == excerpt(whole, from, at)
    invariant source.sound() == @origin.after(thinning * from + at)
    invariant outlet.follows(whole, from) and outlet.to == to
    invariant outlet.from + outlet.audio.size == from + listener.given()
    invariant every n in from..outlet.from { is_passed_on(n) }

    if outlet.audio.size >= run_up + piece_size {
      outlet.empty(save, proof_only(whole), proof_only(from))
    }

    chunk.truncate(total - at)
    source.fill(edit chunk)
    proof chunk_comes_next(stretch, @origin, from, at, chunk)
    listener.feed(chunk, edit outlet.audio)
    at += chunk.size
    proof excerpt_sounds_the_same(whole, from, at, listener.given())
  }

  outlet.empty(save, proof_only(whole), proof_only(from))
  Heard { to, columns: outlet.columns }
}

// Joins up the parts' columns, as they come.
data Drawing { trace: Trace, columns: ProofOnly<List<Column>> = proof_only([]) }

fn Drawing.new(stretch: Stretch) -> Drawing {
  Drawing { trace: Trace(stretch.dial, stretch.start_second) }
}

// Returns the strips that a part completes, or none if there's nothing to report. The last part is
// always reported, even with no strip.
fn Drawing.add(edit self, heard: Heard, stretch: Stretch) -> Text? {
  claim any Trace.feed(_, more, _) returned _ { @columns == old @columns + more }

  var text = ""
  @columns = proof_only(@columns + heard.columns)
  @trace.feed(heard.columns, edit text)
  is_last = heard.to == stretch.size
  if is_last { @trace.finish(edit text) }
  if is_last or not text.is_empty() { text } else { none }
}
