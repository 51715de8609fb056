// The detector's stages, joined up. They work on one block at a time, and each keeps the end of the
// block before, so nothing is worked out twice.
must only panic explicitly

import ./filters
import ./hilbert
import ./mixer
import ./signal { Hertz, audio_block_size, block_size }

// An audio sample depends on this many input samples on each side of the one that it belongs to.
pub const reach = hilbert.reach + filters.coarse_reach + filters.sharp_reach * filters.coarse_stride

// An audio sample comes out this many places late, since the filters have to see past it.
const delay = reach / signal.thinning

const thinned_size = block_size / filters.coarse_stride
const mixed_history = filters.coarse_size - filters.coarse_stride
const thinned_history = filters.sharp_size - filters.sharp_stride

type Owed = Int where 0 <= it <= delay

// The buffers are kept from block to block, since clearing new ones would take time.
pub type Stages {
  mixer: mixer.Mixer,
  pub readonly owed: Owed = 0,  // How many audio samples are still on their way through.
  transformer: hilbert.Transformer = hilbert.Transformer(),
  real: [mixer.Output; mixed_history + block_size] = [0; mixed_history + block_size],
  imaginary: [mixer.Output; mixed_history + block_size] = [0; mixed_history + block_size],
  thin_real: [filters.Thinned; thinned_history + thinned_size] =
    [0; thinned_history + thinned_size],
  thin_imaginary: [filters.Thinned; thinned_history + thinned_size] =
    [0; thinned_history + thinned_size],
}

// The oscillator is at angle zero for the first mixed sample that the first audio sample depends
// on.
pub fn Stages.new(dial: Hertz) -> Stages {
  Stages { mixer: mixer.Mixer(dial, reach - hilbert.reach - hilbert.delay) }
}

// Takes the next block of input, and appends the audio that it completes.
pub fn Stages.run(edit self, block: [i16], edit audio: List<i16>) {
  require block.size == block_size

  @transformer.transform(block)

  @real.copy_items(block_size, 0, mixed_history)
  @imaginary.copy_items(block_size, 0, mixed_history)
  @mixer.shift_down(
    @transformer.in_phase(),
    @transformer.quadrature,
    edit @real[mixed_history..],
    edit @imaginary[mixed_history..],
  )

  @thin_real.copy_items(thinned_size, 0, thinned_history)
  @thin_imaginary.copy_items(thinned_size, 0, thinned_history)
  filters.thin(@real, edit @thin_real[thinned_history..])
  filters.thin(@imaginary, edit @thin_imaginary[thinned_history..])

  var heard = [i16(0); audio_block_size]
  filters.select_band(@thin_real, @thin_imaginary, edit heard)

  // The first few belong to the silence before the input.
  early = min(delay - @owed, audio_block_size)
  @owed += early
  audio.extend(heard[early..])
}
