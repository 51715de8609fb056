// The meadow is three hunters over a bed of noise. A seed decides everything about it.
must only panic explicitly

import random
import ./bat { Bat, Singer }
import ./call { Voice }
import ./signal { wrapped }
import ./species { Species }

pub const hunter_count = 3

// The voices are mixed in pieces that fit in the processor's cache. A few samples take a small
// piece, which is quicker to clear.
const piece_size = 2048
const small_piece_size = 64

// It's small, since each part of a stretch gets a copy.
pub type Meadow {
  pub readonly hunters: List<Species>,
  bats: [Bat; hunter_count],
  noise_position: u32,
}
  // The hunters are the bats that sing, and they're all different.
  claim @hunters == [@bats[0].species(), @bats[1].species(), @bats[2].species()]
  claim are_three_kinds(@hunters)

pub spec fn are_three_kinds(hunters: [Species]) -> Bool {
  hunters.size == hunter_count and every j in 0..hunter_count {
    every i in 0..j { hunters[i] != hunters[j] }
  }
}

// All that a meadow has still to give, a sample at a time. Only claims use this.
pub spec type Night { first: Singer, second: Singer, third: Singer, noise_position: u32 }

pub spec fn Meadow.night(self) -> Night {
  Night {
    first: @bats[0].singer(),
    second: @bats[1].singer(),
    third: @bats[2].singer(),
    noise_position: @noise_position,
  }
}

pub spec fn Night.singers(self) -> [Species] {
  [@first.species(), @second.species(), @third.species()]
}

// The sample that comes after n others.
pub spec fn Night.sample(self, n: Int) -> i16 {
  opaque
  i16(
    @first.sample(n) + @second.sample(n) + @third.sample(n) + noise_at(wrapped(@noise_position + n))
  )
}

pub spec fn Night.after(self, count: Int) -> Night {
  Night {
    first: @first.after(count),
    second: @second.after(count),
    third: @third.after(count),
    noise_position: wrapped(@noise_position + count),
  }
}

// Stopping after `first` samples, and going on from there, is like never stopping.
pub proof fn night_resumes(night: Night, first: Int, second: Int) {
  require first >= 0 and second >= 0
  claim night.after(first).after(second) == night.after(first + second)
  claim night.after(first).sample(second) == night.sample(first + second)

  bat.steps_add(night.first, first, second)
  bat.steps_add(night.second, first, second)
  bat.steps_add(night.third, first, second)
}

pub fn Meadow.new(seed: Int) -> Meadow {
  var rng = random.new(seed)
  hunters = rng.sample(Species.all, hunter_count)
  [first, second, third] = hunters else panic("there are more species than hunters")
  bats = [
    Bat(first, random.stream(seed, 1)),
    Bat(second, random.stream(seed, 2)),
    Bat(third, random.stream(seed, 3)),
  ]
  Meadow { hunters, bats, noise_position: u32.wrap(rng.next()) }
}

// Fills `samples` with what the microphone picks up next.
pub fn Meadow.fill(edit self, edit samples: [i16]) {
  claim never panics

  // It gives the night's next samples and moves on past them, however many are asked for.
  spec night = (old self).night()
  claim every n in 0..samples.size { samples[n] == night.sample(n) }
  claim @night() == night.after(samples.size)

  if samples.size <= small_piece_size {
    @fill_in_pieces<small_piece_size>(edit samples)
  } else {
    @fill_in_pieces<piece_size>(edit samples)
  }
}

type Voices<most> = [[Voice; most]; hunter_count]

fn Meadow.fill_in_pieces<most>(edit self, edit samples: [i16]) {
  spec night = (old self).night()
  claim every n in 0..samples.size { samples[n] == night.sample(n) }
  claim @night() == night.after(samples.size)

  var voices: Voices<most> = [[0; most]; hunter_count]
  var is_clear = [true; hunter_count]
  var start: Size = 0
  while start < samples.size {
    // The pieces so far are the night's samples, and the meadow has moved on past them.
    invariant every n in 0..min(start, samples.size) { samples[n] == night.sample(n) }
    invariant start <= samples.size and @night() == night.after(start)
    invariant are_clear(voices, is_clear)

    size = min(most, samples.size - start)
    spec earlier = @bats
    for i in 0..hunter_count {
      invariant every j in 0..hunter_count {
        @bats[j].singer() == earlier[j].singer().after(if j < i { size } else { 0 })
      }

      invariant every j in 0..i {
        every n in 0..size { voices[j][n] == earlier[j].singer().sample(n) }
      }

      // A bat is silent for most of the time, and its voice needn't be cleared again and again.
      if not @bats[i].rest(size) {
        @bats[i].sing(edit voices[i][..size])
        is_clear[i] = false
      } else if not is_clear[i] {
        voices[i].fill(0)
        is_clear[i] = true
      }
    }

    mix(voices, @noise_position, edit samples[start..start + size])
    @noise_position = @noise_position +% u32(size)
    proof night_resumes(night, start, size)
    prove every n in start..start + size { samples[n] == night.sample(n) } by {
      night_resumes(night, start, n - start)
    }

    start += size
  }
}

spec fn are_clear<most>(voices: Voices<most>, is_clear: [Bool; hunter_count]) -> Bool {
  every i in 0..hunter_count {
    if is_clear[i] {
      every n in 0..most { voices[i][n] == 0 }
    }
  }
}

// Moves on past the next `count` samples, without making them.
pub fn Meadow.skip(edit self, count: Size) {
  claim @night() == (old self).night().after(count)

  for i in 0..hunter_count { @bats[i].skip(count) }
  @noise_position = @noise_position +% u32.wrap(count)
}

// The ranges of the voices and the noise leave room for their sum, so nothing has to be clipped.
simd fn mix<most>(voices: Voices<most>, noise_position: u32, edit samples: [i16]) {
  require samples.size <= most
  claim is_mixed(samples, voices, noise_position, samples.size)

  // Each lane works out the hashes of two neighbors, which then take half a lane each.
  var positions = [u32(0); 16]
  for k in 0..16 { positions[k] = noise_position +% u32(2 * k) }
  whole = samples.size / 32 * 32
  for row in 0..whole / 32 {
    invariant is_mixed(samples, voices, noise_position, 32 * row)
    invariant every k in 0..16 { positions[k] == wrapped(noise_position + 32 * row + 2 * k) }

    at = 32 * row
    var even = [u32(0); 16], odd = [u32(0); 16], high = [u16(0); 32], low = [u16(0); 32]
    for k in 0..16 {
      (even[k], odd[k]) = (hash(positions[k]), hash(positions[k] +% 1))
    }

    for k in 0..16 { positions[k] = positions[k] +% 32 }
    for k in 0..16 {
      (high[2 * k], high[2 * k + 1]) = (u16(even[k] >> 16), u16(odd[k] >> 16))
    }

    for k in 0..16 {
      (low[2 * k], low[2 * k + 1]) = (u16.wrap(even[k]), u16.wrap(odd[k]))
    }

    prove every k in 0..32 {
      noise_of(high[k], low[k]) == noise_at(wrapped(noise_position + at + k))
    } by {
      spec bits = if k % 2 == 0 { even[k / 2] } else { odd[k / 2] }
      prove bits == hash(wrapped(noise_position + at + k))
      prove high[k] == u16(bits >> 16) and low[k] == u16.wrap(bits)
    }

    var sums = [i16(0); 32]
    for k in 0..32 {
      sums[k] =
        voices[0][at + k] + voices[1][at + k] + voices[2][at + k] + noise_of(high[k], low[k])
    }

    for k in 0..32 { samples[at + k] = sums[k] }
  }

  for n in whole..samples.size {
    samples[n] = voices[0][n] + voices[1][n] + voices[2][n] + noise_at(noise_position +% u32(n))
  }
}

spec fn is_mixed<most>(
  samples: [i16],
  voices: Voices<most>,
  noise_position: u32,
  count: Int,
) -> Bool {
  count <= samples.size <= most and every n in 0..count {
    samples[n] == voices[0][n] + voices[1][n] + voices[2][n] + noise_at(wrapped(noise_position + n))
  }
}

// White noise, from -1023 to 1023. It's a hash of the position, so each sample stands alone.
inline fn noise_at(position: u32) -> i16 {
  noise_of(u16(hash(position) >> 16), u16.wrap(hash(position)))
}

inline fn hash(position: u32) -> u32 {
  mixed = (position ^ (position >> 16)) *% 0x85eb_ca6b
  (mixed ^ (mixed >> 13)) *% 0xc2b2_ae35
}

inline fn noise_of(high: u16, low: u16) -> i16 { i16((high ^ low) & 1023) - i16(high >> 6) }
