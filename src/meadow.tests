import ./detector { Detector, Dial }
import ./signal { Audio }
import ./signal { meadow_rate }
import ./trace { Column }

fn samples_of(seed: Int, size: Size, chunk_size: Size) -> List<i16> {
  var meadow = Meadow(seed), samples = List.filled(size, i16(0))
  for at in 0..size by chunk_size { meadow.fill(edit samples[at..min(at + chunk_size, size)]) }
  samples
}

test "three different species are out" (seed: Int) {
  hunters = Meadow(seed).hunters
  expect hunters.size == 3 and Set.of(hunters).size == 3
}

test "every species has its nights" {
  var seen = Set<Species>()
  for seed in 0..20 { seen.extend(Meadow(seed).hunters) }
  expect seen.size == Species.all.size
}

test "the meadow is the same in chunks of any size, and differs from seed to seed" {
  whole = samples_of(5, 150_000, 150_000)
  expect samples_of(5, 150_000, each(1, 999, piece_size, 4096, 4097)) == whole
  expect samples_of(6, 150_000, 150_000) != whole
}

test "three of the loudest calls at once, with noise, add up exactly" {
  height: Voice = each(i16(-10_000), i16(10_000))
  var samples = [i16(0); piece_size]
  mix([[height; piece_size]; 3], 0, edit samples)
  for n, sample in samples { expect Int(sample) == 3 * Int(height) + noise_at(u32(n)) }
}

test "the noise is centered, and one sample says nothing of the next" {
  var sum = 0, power = 0, correlation = 0
  for n in 0..100_000 {
    sample = Int(noise_at(u32(n)))
    sum += sample
    power += sample * sample
    correlation += sample * noise_at(u32(n + 1))
  }

  expect sum.abs() < 5 * 100_000
  expect 410 <= (power / 100_000).isqrt() <= 425
  expect correlation.abs() < power / 100
}

test "the meadow is exactly its bats and the plain hash, added up" (seed: Int, chunk_size: u16) {
  var meadow = Meadow(seed), expected = List.filled(100_000, 0)
  for edit bat in meadow.bats {
    var voice: List<Voice> = List.filled(expected.size, 0)
    bat.sing(edit voice)
    for n, sample in voice { expected[n] += sample }
  }

  for n in 0..expected.size {
    var bits = meadow.noise_position +% u32(n)
    bits = (bits ^ (bits >> 16)) *% 0x85eb_ca6b
    bits = (bits ^ (bits >> 13)) *% 0xc2b2_ae35
    bits ^= bits >> 16
    expected[n] += Int(bits & 1023) - Int(bits >> 22)
  }

  expect samples_of(seed, expected.size, Int(chunk_size) + 1).map(sample => Int(sample)) == expected
}

test "skipping is like listening and forgetting" (seed: Int, counts: [u16; 3]) {
  var heard = Meadow(seed), skipped = Meadow(seed)
  for count in counts {
    var forgotten = List.filled(9 * Int(count), i16(0))
    heard.fill(edit forgotten)
    skipped.skip(forgotten.size)

    var expected = [i16(0); 3000], found = [i16(0); 3000]
    heard.fill(edit expected)
    skipped.fill(edit found)
    expect found == expected
  }
}

// The columns at each end are left out, since a call that's cut off there clicks.
fn columns_at(dial: Dial, samples: [i16]) -> List<Column> {
  var listener = Detector(dial), audio = List<Audio>()
  listener.feed(samples, edit audio)
  trace.columns_of(audio[100..])
}

// Whether, within one turn, a hunter leaves a mark that's darker than any speck of noise. It has to
// be within 2 kHz of where the guide says, and not be there when that hunter alone is silenced.
fn shows_itself(take meadow: Meadow, hunter: Size) -> Bool {
  dial = (meadow.hunters[hunter].to - 4) * 1000
  var samples = List.filled(meadow_rate / 4, i16(0))
  var voice: List<Voice> = List.filled(samples.size, 0)
  for _ in 0..8 {
    var singer = copy meadow.bats[hunter]
    singer.sing(edit voice)
    meadow.fill(edit samples)
    without = columns_at(dial, List.filled_by(samples.size, n => samples[n] - voice[n]))
    for n, column in columns_at(dial, samples) {
      for row in 1..=5 {
        if ":+*#".has(column[row]) and " .".has(without[n][row]) { return true }
      }
    }
  }

  false
}

type Turn = Int where 0 <= it < 30

fn check_hunters(seed: Int, turn: Turn) {
  var meadow = Meadow(seed)
  meadow.skip(turn * 2 * meadow_rate)
  for hunter in 0..hunter_count { expect shows_itself(meadow, hunter) }
}

test "each hunter leaves a mark of its own, on any night and at any turn" (seed: Int, turn: Turn) {
  set_time_limit(120s)
  check_hunters(seed, turn)
}

// The first night of each set of three species.
fn first_nights() -> List<Int> {
  var nights = Map<Int, Int>()
  for seed in 0..1000 {
    _ = nights.get_or_insert(Meadow(seed).hunters.sum(hunter => 1 << Int(hunter)), seed)
  }

  nights.values()
}

test "so it does in all 56 companies, where another may drown it out" {
  set_time_limit(120s)
  company = each(0..56)
  check_hunters(first_nights()[company], company % 30)
}

test "the noise alone leaves nothing but specks" (position: u32, dial: Dial) {
  noise = List.filled_by(meadow_rate / 4, n => noise_at(position +% u32(n)))
  for column in columns_at(dial, noise) { expect column.all(mark => " .".has(mark)) }
}
