// The detector's stages, joined up. They work on one block at a time, and each keeps the end of the
// block before, so nothing is worked out twice.
must only panic explicitly

import ./coarse
import ./hilbert
import ./mixer
import ./oscillator { angle_at }
import ./sharp
import ./signal { Hertz, audio_block_size, block_size }

// An audio sample depends on this many input samples on each side of the one that it belongs to.
pub const reach = hilbert.reach + coarse.reach + sharp.reach * coarse.stride

// An audio sample comes out this many places late, since the filters have to see past it.
pub const delay = reach / signal.thinning

type Owed = Int where 0 <= it <= delay

// The buffers are kept from block to block, since clearing new ones would take time.
pub type Stages {
  mixer: mixer.Mixer,
  pub readonly owed: Owed = 0,  // How many audio samples are still on their way through.
  transformer: hilbert.Transformer = hilbert.Transformer(),
  mixed: mixer.Mixed = mixer.Mixed {},
  coarse: coarse.Filter = coarse.Filter(),
  sharp: sharp.Filter = sharp.Filter(),
  heard: [i16; audio_block_size] = [0; audio_block_size],
  pub readonly history: ProofOnly<History>,
}
  // The mixer is tuned to the dial, and has taken one step for each sample so far.
  claim @mixer.oscillator.frequency == @history.dial
  claim @mixer.oscillator.angle
    == angle_at(@history.dial, head_start + @history.start + @history.input.size)

// All that the stages have been given. Their input began `start` samples into a stretch.
pub spec data History { dial: Hertz, start: Int, input: List<i16> }

// The oscillator is at angle zero for the first mixed sample that the first audio sample depends
// on.
const head_start = reach - hilbert.reach - hilbert.delay

pub fn Stages.new(dial: Hertz, start: Size) -> Stages {
  claim result.history == History { dial, start, input: [] }

  Stages {
    mixer: mixer.Mixer(dial, head_start + start),
    history: proof_only(History { dial, start, input: [] }),
  }
}

// Takes the next block of input, and returns the audio that it completes.
pub fn Stages.run(edit self, block: [i16]) -> edit [i16] {
  require block.size == block_size

  @pass_through(block)

  // The first few belong to the silence before the input.
  early = min(delay - @owed, audio_block_size)
  @owed += early
  @heard[early..]
}

fn Stages.pass_through(edit self, block: [i16]) {
  require block.size == block_size
  claim never panics
  claim terminates
  claim @history == History { ..old @history, input: old @history.input + block }

  @transformer.transform(block)
  @mixer.shift_down(@transformer.in_phase(), @transformer.quadrature, edit @mixed)
  @coarse.thin(@mixed)
  @heard = @sharp.select_band(@coarse.real, @coarse.imaginary)
  proof oscillator.angles_add(
    @history.dial,
    head_start + @history.start + @history.input.size,
    block_size,
  )
  @history = proof_only(History { ..@history, input: @history.input + block })
}
