// What every stage agrees on: the sample rates, and how angles and frequencies are written.

pub const meadow_rate = 384_000  // Samples a second, at the microphone.
pub const audio_rate = 24_000    // Samples a second, at the listener's ear.
pub const thinning = meadow_rate / audio_rate

// The sample rates that a recording may have.
pub table Rate | hertz: Int {
  half         | 192_000
  two_thirds   | 256_000
  full         | 384_000
}

// The detector works on this many meadow samples at a time. Its buffers then fit the fastest cache.
pub const block_size = 1024
pub const audio_block_size = block_size / thinning

// Numbers that are no further than this from zero, in 16 bits and in 32.
pub type Within<most> = i16 where -most <= it <= most
pub type Sum<most> = i32 where -most <= it <= most

// How many times as sensitive the microphone is to seem.
pub type Gain = Int where 1 <= it <= 8

// What the detector multiplies the audio by, before it rounds: the gain, times whatever the input
// has been turned down by. Turning up the input itself would clip loud bats that are outside the
// band, and put their overtones inside it.
pub type Boost = Int where 1 <= it <= 32

// An audio sample as the detector gives it, with room for any input and boost. It's only held
// within 16 bits to be saved, since that gives it overtones, which the trace would draw as bats.
pub type Audio = Sum<1 << 29>

// A frequency that the meadow's sample rate can carry.
pub type Hertz = Int where 0 <= it < meadow_rate / 2

// A frequency as people type it. Its units are hertz.
pub type Kilohertz = Decimal(3)

// An angle, where 2^32 is a whole turn. Angles are the only numbers here that are meant to wrap.
pub type Phase = u32

pub spec fn wrapped(angle: Int) -> Phase { u32(angle.floor_mod(1 << 32)) }

// Returns how far an oscillator turns from one meadow sample to the next.
pub fn phase_step(frequency: Hertz) -> Phase {
  // The oscillator's real frequency, result * rate / 2^32, is within 0.00005 Hz of the one asked
  // for.
  claim 20_000 * (Int(result) * meadow_rate - frequency * (1 << 32)).abs() <= 1 << 32

  u32(((frequency << 32) + meadow_rate / 2) / meadow_rate)
}

expect phase_step(0) == 0
expect phase_step(96_000) == 1 << 30
