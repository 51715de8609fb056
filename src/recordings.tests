// Listening to files, through the reader, the resampler and the detector.
import io
import math { tau }
import random
import system { FakeDisk }
import ./detector { Dial }
import ./exact
import ./listener { Notes, oscillator_lead, skipped_audio }
import ./listening { ChunkSize, Seconds, StartSecond, Stretch }
import ./meadow { Meadow }
import ./recorder
import ./resampler
import ./signal { Gain, Rate }
import ./sources
import ./tones { Pitch }
import ./track { Track }
import ./wav_files

with Fs, Disk, FileInfo, FileControl = FakeDisk.new()

fn file_of(rate: Rate, samples: [i16]) -> Track {
  io.save("a.wav", wav_files.plain(u32(rate.hertz), samples))
  Track.open("a.wav")
}

fn hear(
  file: Track,
  dial: Dial,
  from: StartSecond = 0,
  most: Seconds? = none,
  chunk_size: ChunkSize = 16_384,
  gain: Gain = 1,
) -> Notes {
  stretch =
    listening.stretch_of(file, dial, from, most, chunk_size, gain) else panic("it has audio")
  listener.replay(file, stretch)
}

test "a saved night sounds exactly as it did live" (
  seed: Int,
  dial: Dial,
  chunk_size: ChunkSize,
  gain: Gain,
) {
  set_time_limit(120s)
  var source = sources.meadow_source(Meadow(seed)), samples = List<i16>()
  recorder.record(source, 1, (_, piece) => samples.extend(piece))
  expect hear(file_of(:full, samples), dial, chunk_size: chunk_size, gain: gain)
    == listener.hear(edit source, Stretch { dial, size: 24_000 - 2 * skipped_audio, boost: gain })
}

fn loudest_noise(seed: Int, size: Size) -> List<i16> {
  var rng = random.new(seed)
  List.filled_by(size, _ => if rng.chance(0.5) { 32_767 } else { -32_768 })
}

// All that the slow detector hears in a file's sound, with no limit.
fn heard_slowly(rate: Rate, samples: [i16], dial: Dial, gain: Gain) -> List<i32> {
  count = samples.size * 384_000 / rate.hertz
  input = List.filled(resampler.lead, i16(0)) + samples + List.filled(65, i16(0))
  exact.detect(dial, resampler.resample(rate, input, count), gain * resampler.boost_for(rate))
}

test "the parts of the loudest noise join up into what the slow detector hears in the whole" {
  set_time_limit(120s)
  (rate, gain) = (each(Rate.all), each(1, 7))
  samples = loudest_noise(1, rate.hertz * 27 / 100)
  whole = heard_slowly(rate, samples, 77_777, gain)
  expect hear(file_of(rate, samples), 77_777, chunk_size: 1001, gain: gain).audio
    == exact.saved(whole[skipped_audio..whole.size - skipped_audio])
}

test "--from and --seconds give exactly that part of the whole" {
  set_time_limit(120s)
  rate = each(Rate.all)
  file = file_of(rate, loudest_noise(2, rate.hertz * 21 / 10).map(sample => sample / 50))
  whole = hear(file, 44_321)
  middle = hear(file, 44_321, from: 1, most: 1)
  end = hear(file, 44_321, from: 2, most: 1)
  expect middle.audio == whole.audio[24_000..48_000] and end.audio == whole.audio[48_000..]
  expect whole.text.ends_with(end.text) and middle.text.contains("kHz +- 1 s -")
  for row in 0..11 {
    expect middle.text.lines()[row][9..41] == whole.text.lines()[row][41..73]
  }
}

// A tone that's at this angle in the file's first sample, and lasts a tenth of a second.
fn tone_file(rate: Rate, hertz: Int, height: F64, phase: F64) -> Track {
  file_of(rate, tones.cosine(hertz, height, rate.hertz / 10, rate.hertz, phase))
}

// How far a tone has turned by audio sample n.
fn heard_angle(dial: Dial, hertz: Int, n: Int) -> F64 {
  time = 16 * (skipped_audio + n)
  tones.angle_at(F64(hertz), time, 384_000)
    - tones.angle_at(F64(dial), time + oscillator_lead, 384_000)
}

// Every sample is that of a tone at half the height, on time. In the tenth of a second, a pitch
// that was 0.01 Hz off would put the last samples out by three times what's allowed.
fn check_tone(rate: Rate, dial: Dial, hertz: Int, height: F64, phase: F64 = 0.0) {
  for n, sample in hear(tone_file(rate, hertz, height, phase), dial).audio {
    angle = heard_angle(dial, hertz, n)
    expect (F64(sample) - height / 2.0 * (angle + phase).cos()).abs() <= height / 1000.0 + 1.0
  }
}

test "the loudest tone keeps its pitch and its height, at any rate" (
  rate: Rate,
  place: u32,
  pitch: Pitch,
) {
  set_time_limit(120s)
  highest_dial = min(rate.hertz * 45 / 100 - pitch, 120_000)
  dial = highest_dial - place % (highest_dial - 15_000 + 1)
  check_tone(rate, dial, dial + pitch, 32_767.0)
}

test "so does a tone at 45% of the rate, and one whose peaks are above full scale" {
  rate = each(Rate.half, Rate.two_thirds)
  check_tone(rate, rate.hertz * 45 / 100 - 11_000, rate.hertz * 45 / 100, 32_767.0)
  check_tone(rate, rate.hertz / 4 - 3000, rate.hertz / 4, 46_339.0, tau / 8.0)
}

test "a faint tone keeps its height to within 1%, and each sample is right but for the hiss" {
  (rate, hertz) = (each(Rate.half, Rate.two_thirds), each(43_210, 48_000))
  audio = hear(tone_file(rate, hertz, 50.0, 0.0), 40_000).audio
  expect (tones.measure(audio, hertz - 40_000, 0, audio.size).0 / 25.0 - 1.0).abs() <= 0.01
  for n, sample in audio {
    expect (F64(sample) - 25.0 * heard_angle(40_000, hertz, n).cos()).abs() <= 1.5
  }
}

type Faint = Int where 1 <= it <= 4000

test "a faint tone keeps its pitch, and is N times as high, at any rate" (
  rate: Rate,
  place: u32,
  pitch: Pitch,
  height: Faint,
  gain: Gain,
) {
  set_time_limit(120s)
  highest_dial = min(rate.hertz * 45 / 100 - pitch, 120_000)
  dial = highest_dial - place % (highest_dial - 15_000 + 1)
  audio = hear(tone_file(rate, dial + pitch, F64(height), 0.0), dial, gain: gain).audio
  wanted = F64(gain * height) / 2.0
  expect (tones.measure(audio, pitch, 0, audio.size).0 - wanted).abs()
    <= max(wanted / 100.0, F64(gain))

  // It keeps its pitch, since it's in step with a true tone to the end, but for the hiss.
  for n, sample in audio {
    expect (F64(sample) - wanted * heard_angle(dial, dial + pitch, n).cos()).abs()
      <= wanted / 500.0 + 1.5 * F64(gain)
  }
}

test "so is one that's too faint for the audio to hold without the gain" {
  rate = each(Rate.all)
  audio = hear(tone_file(rate, 43_210, 1.0, 0.0), 40_000, gain: 8).audio

  // Rounding so faint a cosine for the file makes it a tenth higher.
  expect (tones.measure(audio, 3210, 0, audio.size).0 - 4.4).abs() <= 0.2
}

test "a tone that the gain makes too loud is held at the limit, and doesn't wrap" {
  (rate, gain) = (each(Rate.all), each(3, 8))
  for n, sample in hear(tone_file(rate, 43_210, 32_767.0, 0.0), 40_000, gain: gain).audio {
    wanted = F64(gain) * 16_383.5 * heard_angle(40_000, 43_210, n).cos()
    expect (F64(sample) - wanted.clamp(-32_768.0, 32_767.0)).abs() <= 33.0 * F64(gain)
  }
}

// A tenth of a second of a loud call, which sweeps steadily from one pitch to another.
fn sweep(rate: Rate, from: Int, to: Int, height: Int) -> List<i16> {
  size = rate.hertz / 10
  tones.sampled(size, n => {
    so_far = F64(from) + F64((to - from) * n) / F64(2 * size)
    F64(height) * tones.angle_at(so_far, n, rate.hertz).cos()
  })
}

type Loud = Int where 8000 <= it <= 32_767

fn check_against_slow(rate: Rate, samples: [i16], dial: Dial, gain: Gain) {
  heard = hear(file_of(rate, samples), dial, gain: gain)
  whole = heard_slowly(rate, samples, dial, gain)
  expect heard.audio == exact.saved(whole[skipped_audio..whole.size - skipped_audio])
  for row in 0..11 {
    marks = List.filled_by(
      heard.audio.size / 750,
      n => exact.mark(whole[skipped_audio - 23 + 750 * n..], row),
    )
    expect heard.text.lines()[10 - row].bytes[9..] == marks + ['|']
  }
}

test "at any gain, a call is saved within the limit, and drawn as if there were none" (
  rate: Rate,
  dial: Dial,
  from: Pitch,
  to: Pitch,
  height: Loud,
  gain: Gain,
) {
  set_time_limit(120s)
  check_against_slow(rate, sweep(rate, dial + from, dial + to, height), dial, gain)
}

// If the microphone were overloaded, the loud tone's third overtone would be heard at 48 kHz.
test "a faint tone is turned up alone, beside a loud one that's outside the band" {
  rate = each(Rate.all)
  file = file_of(rate, tones.sampled(rate.hertz / 10, n => {
    32_000.0 * tones.angle_at(16_000.0, n, rate.hertz).cos()
      + 60.0 * tones.angle_at(45_000.0, n, rate.hertz).cos()
  }))

  heard = hear(file, 40_000, gain: 8)
  expect (tones.measure(heard.audio, 5000, 0, heard.audio.size).0 - 240.0).abs() <= 8.0
  for row in heard.text.lines()[..11] {
    expect row[9..11] == if row.starts_with("     45 |") { "::" } else { "  " }
  }
}

// Nothing is heard or drawn, from the file's first sample to its last, even at the most gain.
fn check_silence(rate: Rate, dial: Dial, hertz: Int, phase: F64 = 0.0) {
  file = tone_file(rate, hertz, 32_767.0, phase)
  for gain in [1, 8] {
    heard = hear(file, dial, gain: gain)
    expect tones.peak(heard.audio) <= 5 * gain  // 70 dB below a tone in the band
    for row in heard.text.lines()[..11] { expect row[9..11].is_blank() }
  }
}

test "the loudest tone outside the band isn't heard, and its ends don't click" (
  rate: Rate,
  dial: Dial,
  place: u32,
  phase: u8,
) {
  set_time_limit(120s)
  hertz = place % (rate.hertz / 2 + 1)
  if not dial < hertz < dial + 12_000 { check_silence(rate, dial, hertz, F64(phase)) }
}

test "nor is one on the tallest side lobes, or a steady level" {
  set_time_limit(120s)
  (rate, dial) = (each(Rate.all), each(15_000, 44_321, 72_000))
  for hertz in [0, dial - 66, dial + 12_066] { check_silence(rate, dial, hertz) }
}

test "nor is a tone's mirror image, however near to half the rate it is" {
  set_time_limit(120s)
  for distance in [0, 50, 300, 1000, 3000] {
    check_silence(:half, 96_000, 96_000 - distance)
    check_silence(:half, 96_000 - distance, 96_000 - distance)
  }

  for hertz in [61_000, 70_000, 86_400] {
    check_silence(:half, min(190_000 - hertz, 120_000), hertz)
  }

  for hertz in [125_000, 128_000] { check_silence(:two_thirds, 113_000, hertz) }
}

// At this dial the band has both a tone and its image, which would be as high with no resampler.
test "a tone that shares the band with its mirror image comes out alone" {
  audio = hear(tone_file(:two_thirds, 125_000, 32_767.0, 0.0), 120_000).audio
  expect tones.measure(audio, 11_000, 0, audio.size).0 <= 16_383.5 / 3162.0
}

// These tones repeat every few samples, so errors of rounding could too, and make an overtone.
test "a faint, steady tone has no overtones, and only a hiss of one unit" {
  rate = each(Rate.half, Rate.two_thirds)
  (hertz, height, phase) = (each(16_000, 32_000), each(30.0, 1000.0), each(0.0, 1.0))
  audio = hear(tone_file(rate, hertz, height, phase), 3 * hertz - 4000).audio
  expect tones.measure(audio, 4000, 0, audio.size).0 <= 0.15 and tones.peak(audio) <= 1
}
