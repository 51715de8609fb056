// The detector turns meadow samples into audio, as they arrive.
//
// It gathers its input into blocks of a fixed size, and the stages only ever see whole blocks. So
// they can't tell where a chunk of input ended.
must only panic explicitly

import ./model { History }
import ./signal { Audio, Boost, audio_block_size, block_size, thinning }
import ./stages { Stages }

pub const lowest_dial = 15_000
pub const highest_dial = 120_000

// In hertz. Below this range, the Hilbert transformer isn't accurate.
pub type Dial = Int where lowest_dial <= it <= highest_dial

// Audio sample n belongs to input sample 16 n, and depends on this many on each side of that.
pub const reach = stages.reach

pub type Detector {
  stages: Stages,
  pending: List<i16> = [],  // The start of the next block.
}
  // However much it's been fed, it holds less than one block.
  claim @pending.size < block_size
  claim @stages.history.input.size % block_size == 0
  claim @stages.owed == min(@stages.history.input.size / thinning, stages.delay)

// Its dial, and all that it's been fed.
pub spec fn Detector.history(self) -> History { @stages.history.then(@pending) }

// How many audio samples it has given so far.
pub spec fn Detector.given(self) -> Int {
  max(@history().input.size / block_size * audio_block_size - stages.delay, 0)
}

// Its oscillator starts where another's would be after `start` samples. So if that's a multiple of
// 16, it gives the same audio as the other, once it's `reach` samples along.
pub fn Detector.new(dial: Dial, start: Size = 0, boost: Boost = 1) -> Detector {
  claim result.history() == History { dial, boost, start, input: [] }

  Detector { stages: Stages(dial, start, boost) }
}

// Takes the next chunk of input, of any size, and appends the audio that it completes.
pub fn Detector.feed(edit self, samples: [i16], edit audio: List<Audio>) {
  claim never panics

  // It stays on its dial, no sample is lost or repeated, and the audio is exactly the model's.
  spec whole = (old self).history().then(samples)
  spec given = (old self).given()
  claim @history() == whole
  claim audio == old audio + whole.audio(given, @given())

  // What it gives and what it keeps depend only on the stream, and not on how much came before.
  spec stream = old @pending + samples
  claim audio == old audio + audio_of(stream, old @stages)
  claim @pending == rest_of(stream) and @stages == stages_after(stream, old @stages)

  var at: Size = 0
  while samples.size - at >= block_size - @pending.size {
    // The work that's done, and then the work that's left, add up to the whole stream's.
    invariant audio + audio_of(@pending + samples[at..], @stages)
      == old audio + audio_of(stream, old @stages)
    invariant rest_of(@pending + samples[at..]) == rest_of(stream)
    invariant stages_after(@pending + samples[at..], @stages) == stages_after(stream, old @stages)
    invariant @stages.history.dial == old @stages.history.dial
    invariant @stages.history.boost == old @stages.history.boost
    invariant @stages.history.start == old @stages.history.start
    invariant @stages.history.input + @pending
      == old @stages.history.input + old @pending + samples[..at]
    invariant audio == old audio + whole.audio(given, @given())

    spec earlier = @stages.history
    end = at + block_size - @pending.size
    if @pending.is_empty() {
      audio.extend(@stages.run(samples[at..end]))
    } else {
      @pending.extend(samples[at..end])
      audio.extend(@stages.run(@pending))
      @pending.clear()
    }

    proof model.heard_agrees(
      @stages.history,
      whole,
      earlier.end() - 4 * block_size,
      @stages.history.end(),
    )
    at = end
  }

  @pending.extend(samples[at..])
}

// Appends the rest of the audio, as if silence followed the input. In all, there's then one audio
// sample for every 16 of input, rounded up. This is for a signal that really ends, as the tests'
// do, since one that's cut off clicks.
pub fn Detector.finish(take self, edit audio: List<Audio>) {
  claim never panics

  spec whole = (old self).history()
  claim audio == old audio + whole.audio((old self).given(), whole.input.size.ceil_div(thinning))

  end = audio.size + @stages.owed + @pending.size.ceil_div(thinning)
  @feed([i16(0); reach + block_size], edit audio)
  proof model.heard_agrees(
    @history(),
    whole,
    whole.start - model.heard_reach,
    whole.end() + model.heard_reach,
  )
  audio.truncate(end)
}

// What the stages give for a block, and how it leaves them. Only claims call this.
fn step(take stages: Stages, block: [i16]) -> (List<Audio>, Stages) {
  require block.size == block_size

  heard = copy stages.run(block)
  (heard, stages)
}

// The audio of each whole block in a stream.
spec fn audio_of(stream: [i16], stages: Stages) -> [Audio] {
  if stream.size < block_size { return [] }
  (heard, next) = step(stages, stream[..block_size])
  heard + audio_of(stream[block_size..], next)
}

// What's left of a stream after its whole blocks.
spec fn rest_of(stream: [i16]) -> [i16] {
  if stream.size < block_size { stream } else { rest_of(stream[block_size..]) }
}

spec fn stages_after(stream: [i16], stages: Stages) -> Stages {
  if stream.size < block_size { return stages }
  stages_after(stream[block_size..], step(stages, stream[..block_size]).1)
}

// Stopping after one part of a stream, and going on from what was left, is like never stopping.
proof fn resumes(first: [i16], second: [i16], stages: Stages) {
  spec rest = rest_of(first) + second
  spec later = stages_after(first, stages)
  claim audio_of(first + second, stages) == audio_of(first, stages) + audio_of(rest, later)
  claim rest_of(first + second) == rest_of(rest)
  claim stages_after(first + second, stages) == stages_after(rest, later)

  if first.size >= block_size {
    resumes(first[block_size..], second, step(stages, first[..block_size]).1)
  }
}

// Cutting a chunk in two, anywhere, changes neither the audio nor the detector that's left. Any
// division of the input is a series of such cuts. Nothing calls this: it's here for its claim.
pub fn cut_changes_nothing(start: Detector, samples: [i16], cut: Size) -> ProofOnly<Bool> {
  require cut <= samples.size
  claim result

  var whole = copy start, whole_audio = List<Audio>()
  whole.feed(samples, edit whole_audio)

  var divided = copy start, divided_audio = List<Audio>()
  divided.feed(samples[..cut], edit divided_audio)
  divided.feed(samples[cut..], edit divided_audio)

  proof resumes(start.pending + samples[..cut], samples[cut..], start.stages)
  proof_only(divided_audio == whole_audio and divided == whole)
}
