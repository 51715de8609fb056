// The detector turns meadow samples into audio, as they arrive.
//
// It gathers its input into blocks of a fixed size, and the stages only ever see whole blocks. So
// they can't tell where a chunk of input ended.
must only panic explicitly

import ./signal { block_size, thinning }
import ./stages { Stages }

pub const lowest_dial = 15_000
pub const highest_dial = 120_000

// In hertz. Below this range, the Hilbert transformer isn't accurate.
pub type Dial = Int where lowest_dial <= it <= highest_dial

// Audio sample n belongs to input sample 16 n, and depends on this many on each side of that.
pub const reach = stages.reach

pub type Detector {
  stages: Stages,
  pending: List<i16> = [],  // The start of the next block.
}
  // However much it's been fed, it holds less than one block.
  tested claim @pending.size < block_size

// Its oscillator starts where another's would be after `start` samples. So if that's a multiple of
// 16, it gives the same audio as the other, once it's `reach` samples along.
pub fn Detector.new(dial: Dial, start: Size = 0) -> Detector {
  Detector { stages: Stages(dial, start) }
}

// Takes the next chunk of input, of any size, and appends the audio that it completes.
pub fn Detector.feed(edit self, samples: [i16], edit audio: List<i16>) {
  tested claim never panics

  var at: Size = 0
  while samples.size - at >= block_size - @pending.size {
    end = at + block_size - @pending.size
    if @pending.is_empty() {
      @stages.run(samples[at..end], edit audio)
    } else {
      @pending.extend(samples[at..end])
      @stages.run(@pending, edit audio)
      @pending.clear()
    }

    at = end
  }

  @pending.extend(samples[at..])
}

// Appends the rest of the audio, as if silence followed the input. In all, there's then one audio
// sample for every 16 of input, rounded up.
pub fn Detector.finish(take self, edit audio: List<i16>) {
  tested claim never panics

  end = audio.size + @stages.owed + @pending.size.ceil_div(thinning)
  @feed([i16(0); reach + block_size], edit audio)
  audio.truncate(end)
}

// Cutting a chunk in two, anywhere, changes neither the audio nor the detector that's left. Any
// division of the input is a series of such cuts. Nothing calls this: it's here for its claim.
pub fn cut_changes_nothing(start: Detector, samples: [i16], cut: Size) -> Bool {
  require cut <= samples.size
  tested claim result

  var whole = copy start, whole_audio = List<i16>()
  whole.feed(samples, edit whole_audio)

  var divided = copy start, divided_audio = List<i16>()
  divided.feed(samples[..cut], edit divided_audio)
  divided.feed(samples[cut..], edit divided_audio)

  divided_audio == whole_audio and divided == whole
}
