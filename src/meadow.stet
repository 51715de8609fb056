// The meadow is three hunters over a bed of noise. A seed decides everything about it.
must only panic explicitly

import random
import ./bat { Bat }
import ./call { Voice }
import ./species { Species }

pub const hunter_count = 3

// The voices are mixed in pieces that fit in the processor's cache. A few samples take a small
// piece, which is quicker to clear.
const piece_size = 2048
const small_piece_size = 64

// It's small, since each part of a stretch gets a copy.
pub type Meadow {
  pub readonly hunters: List<Species>,
  bats: [Bat; hunter_count],
  noise_position: u32,
}

pub fn Meadow.new(seed: Int) -> Meadow {
  var rng = random.new(seed)
  hunters = rng.sample(Species.all, hunter_count)
  [first, second, third] = hunters else panic("there are more species than hunters")
  bats = [
    Bat(first, random.stream(seed, 1)),
    Bat(second, random.stream(seed, 2)),
    Bat(third, random.stream(seed, 3)),
  ]
  Meadow { hunters, bats, noise_position: u32.wrap(rng.next()) }
}

// Fills `samples` with what the microphone picks up next.
pub fn Meadow.fill(edit self, edit samples: [i16]) {
  claim never panics

  if samples.size <= small_piece_size {
    @fill_in_pieces<small_piece_size>(edit samples)
  } else {
    @fill_in_pieces<piece_size>(edit samples)
  }
}

type Voices<most> = [[Voice; most]; hunter_count]

fn Meadow.fill_in_pieces<most>(edit self, edit samples: [i16]) {
  var voices: Voices<most> = [[0; most]; hunter_count]
  var is_clear = [true; hunter_count]
  for start in 0..samples.size by most {
    size = min(most, samples.size - start)
    for i in 0..hunter_count {
      // A bat is silent for most of the time, and its voice needn't be cleared again and again.
      if not @bats[i].rest(size) {
        @bats[i].sing(edit voices[i][..size])
        is_clear[i] = false
      } else if not is_clear[i] {
        voices[i].fill(0)
        is_clear[i] = true
      }
    }

    mix(voices, @noise_position, edit samples[start..start + size])
    @noise_position = @noise_position +% u32(size)
  }
}

// Moves on past the next `count` samples, without making them.
pub fn Meadow.skip(edit self, count: Size) {
  for edit bat in @bats { bat.skip(count) }
  @noise_position = @noise_position +% u32.wrap(count)
}

// The ranges of the voices and the noise leave room for their sum, so nothing has to be clipped.
simd fn mix<most>(voices: Voices<most>, noise_position: u32, edit samples: [i16]) {
  require samples.size <= most

  // Each lane works out the hashes of two neighbors, which then take half a lane each.
  var positions = [u32(0); 16]
  for k in 0..16 { positions[k] = noise_position +% u32(2 * k) }
  whole = samples.size / 32 * 32
  for at in 0..whole by 32 {
    var even = [u32(0); 16], odd = [u32(0); 16], high = [u16(0); 32], low = [u16(0); 32]
    for k in 0..16 {
      (even[k], odd[k]) = (hash(positions[k]), hash(positions[k] +% 1))
    }

    for k in 0..16 { positions[k] = positions[k] +% 32 }
    for k in 0..16 {
      (high[2 * k], high[2 * k + 1]) = (u16(even[k] >> 16), u16(odd[k] >> 16))
    }

    for k in 0..16 {
      (low[2 * k], low[2 * k + 1]) = (u16.wrap(even[k]), u16.wrap(odd[k]))
    }

    var sums = [i16(0); 32]
    for k in 0..32 {
      sums[k] =
        voices[0][at + k] + voices[1][at + k] + voices[2][at + k] + noise_of(high[k], low[k])
    }

    for k in 0..32 { samples[at + k] = sums[k] }
  }

  for n in whole..samples.size {
    samples[n] = voices[0][n] + voices[1][n] + voices[2][n] + noise_at(noise_position +% u32(n))
  }
}

// White noise, from -1023 to 1023. It's a hash of the position, so each sample stands alone.
inline fn noise_at(position: u32) -> i16 {
  noise_of(u16(hash(position) >> 16), u16.wrap(hash(position)))
}

inline fn hash(position: u32) -> u32 {
  mixed = (position ^ (position >> 16)) *% 0x85eb_ca6b
  (mixed ^ (mixed >> 13)) *% 0xc2b2_ae35
}

inline fn noise_of(high: u16, low: u16) -> i16 { i16((high ^ low) & 1023) - i16(high >> 6) }
