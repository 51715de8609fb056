// The detector's stages, joined up. They work on one block at a time, and each keeps the end of the
// block before, so nothing is worked out twice.
must only panic explicitly

import ./coarse
import ./hilbert
import ./mixer
import ./sharp
import ./signal { Hertz, audio_block_size, block_size }

// An audio sample depends on this many input samples on each side of the one that it belongs to.
pub const reach = hilbert.reach + coarse.reach + sharp.reach * coarse.stride

// An audio sample comes out this many places late, since the filters have to see past it.
pub const delay = reach / signal.thinning

type Owed = Int where 0 <= it <= delay

// The buffers are kept from block to block, since clearing new ones would take time.
pub type Stages {
  mixer: mixer.Mixer,
  pub readonly owed: Owed = 0,  // How many audio samples are still on their way through.
  transformer: hilbert.Transformer = hilbert.Transformer(),
  mixed: mixer.Mixed = mixer.Mixed {},
  coarse: coarse.Filter = coarse.Filter(),
  sharp: sharp.Filter = sharp.Filter(),
  heard: [i16; audio_block_size] = [0; audio_block_size],
}

// The oscillator is at angle zero for the first mixed sample that the first audio sample depends
// on.
pub fn Stages.new(dial: Hertz, start: Size) -> Stages {
  Stages { mixer: mixer.Mixer(dial, start + reach - hilbert.reach - hilbert.delay) }
}

// Takes the next block of input, and returns the audio that it completes.
pub fn Stages.run(edit self, block: [i16]) -> edit [i16] {
  require block.size == block_size

  @transformer.transform(block)
  @mixer.shift_down(@transformer.in_phase(), @transformer.quadrature, edit @mixed)
  @coarse.thin(@mixed)
  @heard = @sharp.select_band(@coarse.real, @coarse.imaginary)

  // The first few belong to the silence before the input.
  early = min(delay - @owed, audio_block_size)
  @owed += early
  @heard[early..]
}
