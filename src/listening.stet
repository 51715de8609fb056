// Streams sound through the detector and the trace, a chunk at a time.
must only panic explicitly

import ./call
import ./detector { Detector, Dial }
import ./meadow { Meadow }
import ./signal { Hertz, Phase, meadow_rate }
import ./sine
import ./trace { Trace }

// A WAV file can hold a little more than a day of the audio.
pub type Seconds = Int where 1 <= it <= 86_400
pub type ChunkSize = Int where 1 <= it <= meadow_rate

pub const usual_chunk_size = 16_384

// What the microphone hears. A steady tone is for checking the detector.
pub type Source = meadow(Box<Meadow>) | tone(Oscillator)

pub type Oscillator { step: Phase, phase: Phase = 0 }

pub fn meadow_source(take field: Meadow) -> Source { :meadow(Box.of(field)) }

pub fn tone_source(frequency: Hertz) -> Source {
  :tone(Oscillator { step: signal.phase_step(frequency) })
}

fn Source.fill(edit self, edit samples: [i16]) {
  match edit self {
    :meadow(meadow) => meadow.fill(edit samples)
    :tone(oscillator) => oscillator.fill(edit samples)
  }
}

simd fn Oscillator.fill(edit self, edit samples: [i16]) {
  (phase, step) = (@phase, @step)
  whole = samples.size / 32 * 32
  for at in 0..whole by 32 {
    first = phase +% (step *% u32.wrap(at))
    var angles = [u16(0); 32], row = [i16(0); 32]
    for k in 0..32 { angles[k] = u16((first +% (step *% u32(k))) >> 16) }
    for k in 0..32 { row[k] = sine.wave<call.loudest>(angles[k], call.loudest) }
    for k in 0..32 { samples[at + k] = row[k] }
  }

  for n in whole..samples.size {
    samples[n] = call.wave(phase +% (step *% u32.wrap(n)), call.loudest)
  }

  @phase = phase +% (step *% u32.wrap(samples.size))
}

// A stretch of listening with the dial left alone. `start_second` only labels the trace.
pub data Stretch {
  dial: Dial,
  seconds: Seconds,
  start_second: Size = 0,
  chunk_size: ChunkSize = usual_chunk_size,
}

// Listens to the source's next seconds, and passes on the audio and the trace as they're made.
pub fn listen<E>(edit source: Source, stretch: Stretch, emit: fn([i16], Str) fails E) {
  var detector = Detector(stretch.dial), trace = Trace(stretch.dial, stretch.start_second)
  var chunk = List.filled(stretch.chunk_size, i16(0)), audio = List<i16>(), text = ""
  total = stretch.seconds * meadow_rate
  for start in 0..total by stretch.chunk_size {
    chunk.truncate(total - start)
    source.fill(edit chunk)
    detector.feed(chunk, edit audio)
    if not audio.is_empty() {
      trace.feed(audio, edit text)
      emit(audio, text)
      audio.clear()
      text.clear()
    }
  }

  detector.finish(edit audio)
  trace.feed(audio, edit text)
  trace.finish(edit text)
  emit(audio, text)
}
