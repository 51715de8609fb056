import math { tau }
import random
import ./exact
import ./hilbert
import ./plain
import ./tones { Pitch }

fn detect(dial: Dial, samples: [i16], boost: Boost = 1) -> List<Audio> {
  var detector = Detector(dial, boost: boost), audio = List<Audio>()
  detector.feed(samples, edit audio)
  detector.finish(edit audio)
  audio
}

fn saved(dial: Dial, samples: [i16]) -> List<i16> { exact.saved(detect(dial, samples)) }

fn noise(seed: Int, size: Size) -> List<i16> {
  var rng = random.new(seed)
  List.filled_by(size, _ => i16.wrap(rng.next()))
}

// A tone that's off its pitch drifts in phase. This compares two stretches, in different blocks.
fn check_pitch(dial: Dial, pitch: Pitch) {
  audio = saved(dial, tones.cosine(dial + pitch, 32_767.0, 34_000))
  (height, early) = tones.measure(audio, pitch, 100, 580)
  (_, late) = tones.measure(audio, pitch, 1540, 2020)
  drift = (late - early).sin().atan2((late - early).cos())
  expect (drift / tau / (1440.0 / 24_000.0)).abs() <= 0.01

  // Every sample is that of a pure tone at half the height, even where two blocks meet.
  expect (height / 16_383.5 - 1.0).abs() <= 0.002
  for n in 100..2020 {
    expect (F64(audio[n]) - height * (tones.angle_at(F64(pitch), n, 24_000) + early).cos()).abs()
      <= 3.0
  }
}

test "the loudest tone in the band comes out at its frequency minus the dial's" (
  dial: Dial,
  pitch: Pitch,
) {
  check_pitch(dial, pitch)
}

test "so do tones at the ends of the band and the dial" {
  check_pitch(each(15_000, 44_321, 120_000), each(1000, 11_000))
}

// The largest audio sample that the loudest tone gives, once the filters have filled.
fn leak(dial: Dial, hertz: signal.Hertz) -> Int {
  tones.peak(saved(dial, tones.cosine(hertz, 32_767.0, 9600))[80..520])
}

const largest_leak = 5  // 70 dB below a tone in the band

test "a tone outside the band isn't heard" {
  dial = each(15_000, 42_000, 120_000)

  // These include the mirror image of the band, and those that thinning would fold into it.
  offset = each(-14_000, -6000, -100, 0, 12_000, 18_000, 30_000, 42_000, 54_000)
  expect leak(dial, dial + offset) <= largest_leak
}

// Those beside the band are 74 dB down. The last is the worst that thinning folds into it, at 81
// dB.
test "nor is one on the tallest side lobes, at any dial" (dial: Dial) {
  for offset in [-66, 12_066, -206, 12_206, -37_290] {
    if dial + offset >= 0 { expect leak(dial, dial + offset) <= largest_leak }
  }
}

test "nor is one anywhere near the band, where a lobe is about 150 Hz wide" {
  dial = each(15_000, 44_321, 96_000, 120_000)
  for distance in 0..1000 by 11 {
    expect leak(dial, dial - distance) <= largest_leak
    expect leak(dial, dial + 12_000 + distance) <= largest_leak
  }
}

test "nor is one further off, even where the Hilbert transformer isn't accurate" {
  set_time_limit(120s)
  dial = each(15_000, 44_321, 120_000)
  for hertz in 0..192_000 by 317 {
    if not dial < hertz < dial + 12_000 { expect leak(dial, hertz) <= largest_leak }
  }
}

test "nor is any other, at any dial" (dial: Dial, distance: signal.Hertz) {
  // This counts up from the band's top, and goes on from 0 Hz up to the dial.
  expect leak(dial, (dial + 12_000 + distance % 180_001) % 192_000) <= largest_leak
}

test "a loud tone outside the band clicks for under 3 ms, as the detector starts and stops" {
  audio = saved(40_000, tones.cosine(each(38_000, 39_934, 52_066), 32_767.0, 9600))
  expect tones.peak(audio[69..audio.size - 69]) <= largest_leak
}

test "the audio is the same however the input is divided" (seed: u8, sizes: [u16; 6]) {
  samples = noise(seed, 36_000)
  var detector = Detector(42_123), audio = List<Audio>(), at = 0
  for size in sizes {
    end = min(at + size, samples.size)
    detector.feed(samples[at..end], edit audio)
    at = end
  }

  detector.feed(samples[at..], edit audio)
  detector.finish(edit audio)
  expect audio == detect(42_123, samples)
}

test "chunks of one sample, and those that end near a block's edge, change nothing" {
  samples = noise(1, 52_000)
  size = each(1, block_size - 1, block_size, block_size + 1, 16 * block_size)
  var detector = Detector(77_777), audio = List<Audio>()
  for chunk in samples.chunks(size) { detector.feed(chunk, edit audio) }
  detector.finish(edit audio)
  expect audio == detect(77_777, samples)
}

test "there's one audio sample for every 16 of input" {
  size = each(0, 1, 16, 17, block_size - 1, block_size, block_size + 1, reach, 16_384, 16_385)
  expect detect(40_000, noise(2, size)).size == (size + 15) / 16
}

test "a click is heard when it happened" {
  var samples = List.filled(3200, i16(0))
  samples[1600] = 32_767

  // At this dial the oscillator is on an axis at each sample, so the ringing is even on both sides.
  audio = detect(96_000, samples[..])
  energy = audio.map(sample => Int(sample) * sample)
  expect energy[..100].sum() == energy[101..].sum()
}

// A wrap anywhere would put a sample thousands away from the plain version's.
fn check_against_plain(dial: Dial, samples: [i16]) {
  audio = detect(dial, samples)
  expected = plain.detect(dial, reach - hilbert.reach, samples)
  expect audio == exact.detect(dial, samples) and audio.size == expected.size
  for n, sample in audio { expect (F64(sample) - expected[n]).abs() <= 4.0 }
}

fn full_scale(is_high: Bool) -> i16 {
  if is_high { 32_767 } else { -32_768 }
}

test "the loudest noise agrees with the plain version" (dial: Dial, seed: u8) {
  check_against_plain(dial, noise(seed, 2000).map(sample => full_scale(sample > 0)))
}

test "so does a long stretch of it, across many blocks" {
  check_against_plain(61_001, noise(3, 40_000))
}

test "the loudest square wave neither wraps nor clips" {
  dial = each(15_000, 45_000, 120_000)
  samples = List.filled_by(6000, n => full_scale(2 * n * (dial + 3000) / 384_000 % 2 == 0))
  check_against_plain(dial, samples)
  expect 20_000 < tones.peak(saved(dial, samples)) < 26_000
}

test "input that's built to overload the filters goes past 16 bits, and doesn't wrap" {
  // Each sample has the sign of the whole detector's response to it, at audio sample 100.
  is_up = each(true, false)
  samples = List.filled_by(3200, n => {
    envelope = tones.angle_at(5500.0, n - 1600, 384_000).sin() * F64((n - 1600).sign())
    oscillator = tones.angle_at(40_000.0, n + reach - hilbert.reach, 384_000)
    carrier = (oscillator + tones.angle_at(6000.0, n - 1600, 384_000)).cos()
    full_scale((envelope * carrier >= 0.0) == is_up)
  })

  check_against_plain(40_000, samples)
  expect detect(40_000, samples)[100] * (if is_up { 1 } else { -1 }) > 32_768
}

// Stretches of noise and tones, from silent to the loudest, with the odd click.
fn medley(seed: Int, dial: Dial, size: Size) -> List<i16> {
  var rng = random.new(seed), samples = List<i16>()
  heights = [0, 1, 500, 1023, 1100, 1400, 2000, 10_000, 32_767]
  while samples.size < size {
    length = rng.between(1, 3000)
    height = heights[rng.below(heights.size)]
    if rng.chance(0.5) {
      for _ in 0..length { samples.push(i16(rng.between(-height, height))) }
    } else {
      samples.append(tones.cosine(dial + rng.between(-10_000, 30_000), F64(height), length))
    }

    if rng.chance(0.3) { samples.push(i16.wrap(rng.next())) }
  }

  samples.truncate(size)
  samples
}

test "a medley gives exactly the slow version's audio, at any dial" (dial: Dial, seed: u32) {
  samples = medley(seed, dial, 12_000)
  expect detect(dial, samples) == exact.detect(dial, samples)
}

test "so does a long one, at the dials that people choose" {
  dial = each(18_000, 41_500, 55_000, 77_250, 82_200)
  samples = medley(dial, dial, 100_000)
  expect detect(dial, samples) == exact.detect(dial, samples)
}

test "so does one that's boosted, with no steps in it" (dial: Dial, seed: u32, boost: Boost) {
  samples = medley(seed, dial, 12_000)
  expect detect(dial, samples, boost) == exact.detect(dial, samples, boost)
}
