// The detector turns meadow samples into audio, as they arrive.
//
// It gathers its input into overlapping windows of a fixed size, and works out each block of audio
// from one whole window. So the stages keep nothing from call to call, and never see where a chunk
// of input ended. The overlap costs about an eighth more work.
must only panic explicitly

import ./filters
import ./hilbert
import ./mixer
import ./signal { Phase, thinning }

pub const lowest_dial = 15_000
pub const highest_dial = 120_000

// In hertz. Below this range, the Hilbert transformer isn't accurate.
pub type Dial = Int where lowest_dial <= it <= highest_dial

// How many samples each stage needs, working back from one block of audio.
const block_size = 1024
const thinned_size = (block_size - 1) * filters.sharp_stride + filters.sharp_size
const mixed_size = (thinned_size - 1) * filters.coarse_stride + filters.coarse_size
const window_size = mixed_size + 2 * hilbert.reach

const hop = block_size * thinning  // How far one window is from the next.

// The input is put after this much silence, so that audio sample n belongs to input sample 16 n.
const lead_in = hilbert.reach + filters.coarse_reach + filters.sharp_reach * filters.coarse_stride

pub type Detector {
  step: Phase,
  phase: Phase = 0,    // The oscillator's angle at the start of the next window.
  pending: List<i16>,  // The start of the next window.
}
  // However much it's been fed, it holds less than one window.
  claim lead_in <= @pending.size < window_size

pub fn Detector.new(dial: Dial) -> Detector {
  Detector { step: signal.phase_step(dial), pending: List.filled(lead_in, 0) }
}

// Takes the next chunk of input, of any size, and appends the audio that it completes.
pub fn Detector.feed(edit self, samples: [i16], edit audio: List<i16>) {
  claim never panics

  // What it gives and what it keeps depend only on the stream, and not on how much came before.
  spec stream = old @pending + samples
  claim audio == old audio + audio_of(stream, old @phase, @step)
  claim @pending == rest_of(stream) and @phase == phase_after(stream, old @phase, @step)
  claim @step == old @step

  var at: Size = 0
  while samples.size - at >= window_size - @pending.size {
    // The work that's done, and then the work that's left, add up to the whole stream's.
    invariant audio + audio_of(@pending + samples[at..], @phase, @step)
      == old audio + audio_of(stream, old @phase, @step)
    invariant rest_of(@pending + samples[at..]) == rest_of(stream)
    invariant phase_after(@pending + samples[at..], @phase, @step)
      == phase_after(stream, old @phase, @step)

    end = at + window_size - @pending.size
    @pending.extend(samples[at..end])
    audio.extend(convert(@pending, @phase, @step))
    @pending.remove_range(0, hop)
    @phase = after_hop(@phase, @step)
    at = end
  }

  @pending.extend(samples[at..])
}

// Appends the rest of the audio, as if silence followed the input. In all, there's then one audio
// sample for every 16 of input, rounded up.
pub fn Detector.finish(take self, edit audio: List<i16>) {
  claim never panics

  end = audio.size + (@pending.size - lead_in).ceil_div(thinning)
  @feed([i16(0); window_size], edit audio)
  audio.truncate(end)
}

fn after_hop(phase: Phase, step: Phase) -> Phase { phase +% (step *% hop) }

// Runs one window through every stage.
fn convert(window: [i16], phase: Phase, step: Phase) -> [i16; block_size] {
  require window.size == window_size

  var in_phase: [mixer.Input; mixed_size] = [0; mixed_size]
  var quadrature: [mixer.Input; mixed_size] = [0; mixed_size]
  hilbert.transform(window, edit in_phase, edit quadrature)

  var real: [mixer.Output; mixed_size] = [0; mixed_size]
  var imaginary: [mixer.Output; mixed_size] = [0; mixed_size]
  mixer.shift_down(in_phase, quadrature, phase, step, edit real, edit imaginary)

  var thin_real: [filters.Thinned; thinned_size] = [0; thinned_size]
  var thin_imaginary: [filters.Thinned; thinned_size] = [0; thinned_size]
  filters.thin(real, edit thin_real)
  filters.thin(imaginary, edit thin_imaginary)

  var block = [i16(0); block_size]
  filters.select_band(thin_real, thin_imaginary, edit block)
  block
}

// The audio of each whole window in a stream.
spec fn audio_of(stream: [i16], phase: Phase, step: Phase) -> [i16] {
  if stream.size < window_size { return [] }
  convert(stream[..window_size], phase, step)[..]
    + audio_of(stream[hop..], after_hop(phase, step), step)
}

// What's left of a stream after its whole windows.
spec fn rest_of(stream: [i16]) -> [i16] {
  if stream.size < window_size { stream } else { rest_of(stream[hop..]) }
}

spec fn phase_after(stream: [i16], phase: Phase, step: Phase) -> Phase {
  if stream.size < window_size { return phase }
  phase_after(stream[hop..], after_hop(phase, step), step)
}

// Stopping after one part of a stream, and going on from what was left, is like never stopping.
proof fn resumes(first: [i16], second: [i16], phase: Phase, step: Phase) {
  spec rest = rest_of(first) + second
  spec later = phase_after(first, phase, step)
  claim audio_of(first + second, phase, step)
    == audio_of(first, phase, step) + audio_of(rest, later, step)
  claim rest_of(first + second) == rest_of(rest)
  claim phase_after(first + second, phase, step) == phase_after(rest, later, step)

  if first.size >= window_size { resumes(first[hop..], second, after_hop(phase, step), step) }
}

// Cutting a chunk in two, anywhere, changes neither the audio nor the detector that's left. Any
// division of the input is a series of such cuts. Nothing calls this: it's here for its claim.
pub fn cut_changes_nothing(start: Detector, samples: [i16], cut: Size) -> Bool {
  require cut <= samples.size
  claim result

  var whole = copy start, whole_audio = List<i16>()
  whole.feed(samples, edit whole_audio)

  var divided = copy start, divided_audio = List<i16>()
  divided.feed(samples[..cut], edit divided_audio)
  divided.feed(samples[cut..], edit divided_audio)

  proof resumes(start.pending + samples[..cut], samples[cut..], start.phase, start.step)
  divided_audio == whole_audio and divided == whole
}
