import math { tau }
import ./tones

const slower_rates: List<Rate> = [:half, :two_thirds]

// Resamples a tone, which is at angle `phase` when the output begins.
fn resampled_tone(rate: Rate, hertz: Int, height: F64, phase: F64, count: Count) -> List<i16> {
  input = tones.cosine(hertz, height, input_size(rate, count), rate.hertz, phase, lead)
  resample(rate, input, count)
}

// A quarter of the tone is expected, with no delay, and only rounding errors beside it.
fn check_tone(rate: Rate, hertz: Int, height: F64, phase: F64) {
  for n, sample in resampled_tone(rate, hertz, height, phase, 300) {
    expected = height / 4.0 * (tones.angle_at(F64(hertz), n, 384_000) + phase).cos()
    expect (F64(sample) - expected).abs() <= 1.5
  }
}

test "the loudest tone is a true sine at the meadow's rate, up to 45% of its own" {
  rate = each(slower_rates)
  for step in 0..=450 {
    check_tone(rate, rate.hertz * step / 1000, 32_767.0, F64(step))
  }
}

test "so is one whose peaks are above full scale, between its samples" {
  rate = each(slower_rates)
  check_tone(rate, rate.hertz / 4, 46_339.0, tau / 8.0)
}

test "a higher tone fades, and has no mirror image that's within 80 dB of it" {
  rate = each(slower_rates)
  for hertz in rate.hertz * 45 / 100..=rate.hertz / 2 by 100 {
    output = resampled_tone(rate, hertz, 32_767.0, 0.0, 3840)
    (image, _) = tones.measure(output, rate.hertz - hertz, 0, 3840, rate: 384_000)
    expect image <= 32_767.0 / 4.0 / 10_000.0
  }
}

test "the input that pushes every tap the same way is neither clipped nor wrapped" {
  (rate, n, height) = (each(slower_rates), each(0..3), each(32_767, -32_767))
  place = n * sixths_apart(rate)
  var input = List.filled(input_size(rate, 3), i16(0))
  for k, tap in taps[place % 6] { input[place / 6 + k] = i16(height * tap.sign()) }
  response = F64(taps[place % 6].sum(tap => Int(tap).abs())) / F64(1 << tap_bits)
  expect (F64(resample(rate, input, 3)[n]) - F64(height) * response / 4.0).abs() <= 1.0
}

test "samples that are at the meadow's rate are left as they are" (samples: List<i16>) {
  input = List.filled(lead, i16(7)) + samples + List.filled(tap_count - lead, i16(7))
  expect resample(:full, input, samples.size) == samples
}
