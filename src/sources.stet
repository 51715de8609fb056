// The sources of sound, which all give samples at the meadow's rate.
must only panic explicitly

import ./meadow { Meadow, Night }
import ./signal { Hertz }
import ./species { Species }
import ./steady_tone { SteadyTone }

// What the microphone hears.
pub type Source = meadow(Meadow) | tone(SteadyTone) | clip(Clip)

// A little of a file, at the meadow's rate. Silence follows it.
pub data Clip { samples: List<i16>, at: Size = 0 } where at <= samples.size

// All that a source has still to give. Only claims use this.
pub spec type Sound = night(Night) | tone(SteadyTone) | clip(List<i16>)

pub spec fn Source.sound(self) -> Sound {
  match self {
    :meadow(field) => :night(field.night())
    :tone(tone) => :tone(tone)
    :clip(clip) => :clip(clip.samples[clip.at..])
  }
}

// The sample that comes after n others.
pub spec fn Sound.sample(self, n: Int) -> i16 {
  opaque
  match self {
    :night(night) => night.sample(n)
    :tone(tone) => tone.sample(n)
    :clip(samples) => samples.get(n) else 0
  }
}

// The bats that are in it.
pub spec fn Sound.singers(self) -> [Species] {
  if self is :night(night) { night.singers() } else { [] }
}

pub spec fn Sound.after(self, count: Int) -> Sound {
  opaque

  claim result.singers() == @singers()

  match self {
    :night(night) => :night(night.after(count))
    :tone(tone) => :tone(tone.after(count))
    :clip(samples) => :clip(samples[max(0, min(count, samples.size))..])
  }
}

// Stopping after `first` samples, and going on from there, is like never stopping.
pub proof fn sound_resumes(sound: Sound, first: Int, second: Int) {
  require first >= 0 and second >= 0
  claim sound.after(first).after(second) == sound.after(first + second)
  claim sound.after(first).sample(second) == sound.sample(first + second)

  if sound is :night(night) { meadow.night_resumes(night, first, second) }
}

pub fn meadow_source(take field: Meadow) -> Source { :meadow(field) }

pub fn tone_source(frequency: Hertz) -> Source { :tone(SteadyTone(frequency)) }

pub fn Source.fill(edit self, edit samples: [i16]) {
  claim every n in 0..samples.size { samples[n] == (old self).sound().sample(n) }
  claim @sound() == (old self).sound().after(samples.size)

  match edit self {
    :meadow(meadow) => meadow.fill(edit samples)
    :tone(tone) => tone.fill(edit samples)
    :clip(clip) => clip.fill(edit samples)
  }
}

pub fn Source.skip(edit self, count: Size) {
  claim @sound() == (old self).sound().after(count)

  match edit self {
    :meadow(meadow) => meadow.skip(count)
    :tone(tone) => tone.skip(count)
    :clip(clip) => clip.at = min(clip.at + count, clip.samples.size)
  }
}

fn Clip.fill(edit self, edit samples: [i16]) {
  size = min(samples.size, @samples.size - @at)
  samples[..size].copy_from(@samples[@at..@at + size])
  samples[size..].fill(0)
  @at += size
}
