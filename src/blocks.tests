// Passes whole signals through the filters, which take a block at a time.
import random
import ./coarse
import ./mixer { Mixed }
import ./sharp
import ./signal { Audio, Boost, block_size }

fn mixed_of(real: [Int], imaginary: [Int]) -> Mixed {
  var mixed = Mixed {}
  for n in 0..real.size {
    (mixed.real_low[n], mixed.imaginary_low[n]) = (i16.wrap(real[n]), i16.wrap(imaginary[n]))
    mixed.real_high[n] = i16((real[n] - mixed.real_low[n]) / 65_536)
    mixed.imaginary_high[n] = i16((imaginary[n] - mixed.imaginary_low[n]) / 65_536)
    if mixed.real_high[n] != 0 or mixed.imaginary_high[n] != 0 {
      mixed.loud_groups |= u32(1) << (n / 32)
    }
  }

  mixed
}

// Item n of each result belongs to the input's item 8 n + 48.
pub fn thin(real: [Int], imaginary: [Int]) -> (List<Int>, List<Int>) {
  var filter = coarse.Filter(), thin_real = List<Int>(), thin_imaginary = List<Int>()
  for at in 0..real.size by block_size {
    end = min(at + block_size, real.size)
    filter.thin(mixed_of(real[at..end], imaginary[at..end]))
    for n in 0..block_size / 16 {
      thin_real.append([filter.real.even[n], filter.real.odd[n]])
      thin_imaginary.append([filter.imaginary.even[n], filter.imaginary.odd[n]])
    }
  }

  (copy thin_real[11..real.size / 8], copy thin_imaginary[11..real.size / 8])
}

fn thinned_of(samples: [Int]) -> coarse.Thinned {
  var thinned = coarse.Thinned {}
  for n, sample in samples {
    if n % 2 == 0 { thinned.even[n / 2] = i32(sample) } else { thinned.odd[n / 2] = i32(sample) }
  }

  thinned
}

// Item n of the result belongs to the input's item 2 n + 127.
pub fn select_band(real: [Int], imaginary: [Int], boost: Boost = 1) -> List<Audio> {
  var filter = sharp.Filter(), audio = List<Audio>()
  for at in 0..real.size by block_size / 8 {
    end = min(at + block_size / 8, real.size)
    audio.extend(
      filter.select_band(thinned_of(real[at..end]), thinned_of(imaginary[at..end]), boost)
    )
  }

  copy audio[127..real.size / 2]
}

// Noise that's no higher than `quiet`, apart from a few bursts that reach `loud`.
pub fn bursts(edit rng: random.Rng, size: Size, quiet: Int, loud: Int) -> List<Int> {
  var samples = List.filled_by(size, _ => rng.between(-quiet - 1, quiet))
  for _ in 0..rng.below(4) {
    start = rng.below(size)
    for n in start..min(start + [1, 5, 400][rng.below(3)], size) {
      samples[n] = rng.between(-loud, loud)
    }
  }

  samples
}
