// The meadow is three hunters over a bed of noise. A seed decides everything about it.
must only panic explicitly

import random
import ./bat { Bat }
import ./call { Voice }
import ./species { Species }

pub const hunter_count = 3

const piece_size = 4096  // The voices are mixed in pieces that fit in the processor's cache.

pub type Meadow {
  pub readonly hunters: List<Species>,
  bats: [Bat; hunter_count],
  voices: [[Voice; piece_size]; hunter_count] = [[0; piece_size]; hunter_count],
  noise_position: u32,
}

pub fn Meadow.new(seed: Int) -> Meadow {
  var rng = random.new(seed)
  hunters = rng.sample(Species.all, hunter_count)
  [first, second, third] = hunters else panic("there are more species than hunters")
  bats = [
    Bat(first, random.stream(seed, 1)),
    Bat(second, random.stream(seed, 2)),
    Bat(third, random.stream(seed, 3)),
  ]
  Meadow { hunters, bats, noise_position: u32.wrap(rng.next()) }
}

// Fills `samples` with what the microphone picks up next.
pub fn Meadow.fill(edit self, edit samples: [i16]) {
  claim never panics

  for start in 0..samples.size by piece_size {
    size = min(piece_size, samples.size - start)
    for i in 0..hunter_count { @bats[i].sing(edit @voices[i][..size]) }
    mix(@voices, @noise_position, edit samples[start..start + size])
    @noise_position = @noise_position +% u32(size)
  }
}

// The ranges of the voices and the noise leave room for their sum, so nothing has to be clipped.
simd fn mix(voices: [[Voice; piece_size]; hunter_count], noise_position: u32, edit samples: [i16]) {
  require samples.size <= piece_size

  for n in 0..samples.size {
    samples[n] = voices[0][n] + voices[1][n] + voices[2][n] + noise_at(noise_position +% u32(n))
  }
}

// White noise, from -1023 to 1023. It's a hash of the position, so each sample stands alone.
inline fn noise_at(position: u32) -> i16 {
  var hash = (position ^ (position >> 16)) *% 0x85eb_ca6b
  hash = (hash ^ (hash >> 13)) *% 0xc2b2_ae35
  hash ^= hash >> 16
  i16(hash & 1023) - i16(hash >> 22)
}
