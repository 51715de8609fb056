// The detector's stages, joined up. They work on one block at a time, and each keeps the end of the
// block before, so nothing is worked out twice.
must only panic explicitly

part proofs/stages

import ./coarse
import ./hilbert
import ./mixer
import ./model { History }
import ./oscillator { angle_at }
import ./rotation { Point }
import ./sharp
import ./signal { Audio, Boost, Hertz, audio_block_size, block_size, thinning }

// An audio sample depends on this many input samples on each side of the one that it belongs to.
pub const reach = hilbert.reach + coarse.reach + sharp.reach * coarse.stride

// An audio sample comes out this many places late, since the filters have to see past it.
pub const delay = reach / signal.thinning

type Owed = Int where 0 <= it <= delay

// The buffers are kept from block to block, since clearing new ones would take time.
pub type Stages {
  mixer: mixer.Mixer,
  boost: Boost,
  pub readonly owed: Owed = 0,  // How many audio samples are still on their way through.
  transformer: hilbert.Transformer = hilbert.Transformer(),
  mixed: mixer.Mixed = mixer.Mixed {},
  coarse: coarse.Filter = coarse.Filter(),
  sharp: sharp.Filter = sharp.Filter(),
  heard: [Audio; audio_block_size] = [0; audio_block_size],
  pub readonly history: ProofOnly<History>,
}
  // The mixer is tuned to the dial, and has taken one step for each sample so far.
  claim @mixer.oscillator.frequency == @history.dial and @boost == @history.boost
  claim @mixer.oscillator.angle == angle_at(@history.dial, head_start + @history.end())

  // What each filter remembers is what the model has for those times.
  claim @transformer.window[..] == last_samples(@history, @history.end())
  claim @coarse.recent == last_mixed(@history, @history.end())
  claim @sharp.recent == last_thinned(@history, @history.end())

// The mixer's samples are behind the input, by the Hilbert transformer's delay.
const head_start = model.head_start - hilbert.delay

pub fn Stages.new(dial: Hertz, start: Size, boost: Boost) -> Stages {
  spec empty = History { dial, boost, start, input: [] }
  claim result.history == empty and result.owed == 0

  proof nothing_is_remembered(empty)
  Stages { mixer: mixer.Mixer(dial, head_start + start), boost, history: proof_only(empty) }
}

// Takes the next block of input, and returns the audio that it completes.
pub fn Stages.run(edit self, block: [i16]) -> edit [Audio] {
  require block.size == block_size

  @pass_through(block)

  // The first few belong to the silence before the input.
  early = min(delay - @owed, audio_block_size)
  @owed += early
  @heard[early..]
}

fn Stages.pass_through(edit self, block: [i16]) {
  require block.size == block_size
  claim never panics
  claim terminates
  spec end = (old @history).end()
  spec longer = (old @history).then(block)
  claim @history == longer and @owed == old @owed
  claim every n in 0..audio_block_size { @heard[n] == longer.heard(end + thinning * (n - delay)) }

  proof the_past_stays(@history, block)
  @history = proof_only(longer)
  @transformer.transform(block)
  @mixer.shift_down(@transformer.in_phase(), @transformer.quadrature, edit @mixed)
  proof mixer_follows(longer, end, @transformer, @mixed)
  @coarse.thin(@mixed)
  proof coarse_follows(longer, end, old @coarse.recent + @mixed.points(), @coarse.output())
  @heard = @sharp.select_band(@coarse.real, @coarse.imaginary, @boost)
  proof sharp_follows(longer, end, @sharp.recent, @heard)
}
