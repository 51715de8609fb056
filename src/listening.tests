import math { tau }
import ./exact
import ./listener { Notes, oscillator_lead, skipped_audio }
import ./meadow { Meadow }
import ./signal { Hertz, Phase }
import ./sources { meadow_source, tone_source }
import ./textbook
import ./tones

// One detector hears the whole stretch on one core, and a tenth of a second more.
fn hear_plainly(edit source: Source, stretch: Stretch) -> Notes {
  var samples = List.filled(16 * stretch.size, i16(0)), notes = Notes {}
  source.fill(edit samples)
  var later = copy source, more = List.filled(meadow_rate / 10, i16(0))
  later.fill(edit more)

  var whole = Detector(stretch.dial, boost: stretch.boost), audio = List<Audio>()
  whole.feed(samples + more, edit audio)
  audio.truncate(skipped_audio + stretch.size)
  notes.audio.extend(exact.saved(audio[skipped_audio..]))

  var drawing = Trace(stretch.dial, stretch.start_second)
  drawing.feed(trace.columns_of(audio[skipped_audio - trace.lead_in..]), edit notes.text)
  drawing.finish(edit notes.text)
  notes
}

fn check(take source: Source, stretch: Stretch) {
  var plain = copy source
  expect listener.hear(edit source, stretch) == hear_plainly(edit plain, stretch)

  // The source is left at the end of the stretch, for the next one.
  var expected = [i16(0); 20_000], found = [i16(0); 20_000]
  plain.fill(edit expected)
  source.fill(edit found)
  expect found == expected
}

test "the parts join up into just what one detector hears" (
  seed: Int,
  dial: Dial,
  chunk_size: ChunkSize,
  gain: Gain,
) {
  set_time_limit(120s)
  check(meadow_source(Meadow(seed)), Stretch { dial, size: audio_rate, chunk_size, boost: gain })
}

test "so do longer parts, of the meadow and of a tone" {
  set_time_limit(120s)
  source = if each(true, false) { meadow_source(Meadow(4)) } else { tone_source(81_234) }
  check(source, Stretch { dial: 77_000, size: 3 * audio_rate })
}

test "so does a part that's passed on in more than one piece" {
  set_time_limit(120s)
  check(meadow_source(Meadow(7)), Stretch {
    dial: 41_500,
    size: 8 * audio_rate,
    chunk_size: 20_001,
  })
}

test "a stretch may end partway through a column, which is heard but not drawn" {
  set_time_limit(120s)

  // These end in the first column, the first part and just after a strip.
  size = each(1, 749, 750, 751, 2251, 48_001)
  check(meadow_source(Meadow(3)), Stretch { dial: 41_000, size })
}

test "a stretch of any length is dealt out whole, in whole columns" (seconds: Seconds) {
  var dealer = Dealer(tone_source(1000), Stretch { dial: 40_000, size: seconds * audio_rate })
  var at = 0
  while dealer.next() is some(part) {
    expect part.cut.from == at and part.cut.to > at and part.cut.to % trace.column_size == 0
    at = part.cut.to
  }

  expect at == seconds * audio_rate
}

// A pitch that's 0.01 Hz off would drift by 864 turns in a day. The tone's and the dial's steps may
// each be 0.00005 Hz off, and this expects just the drift that those give.
test "a tone still has its pitch and its phase at the end of a day" {
  (dial, pitch) = each((15_001, 1000), (77_777, 4321), (120_000, 11_000))
  var dealer = Dealer(tone_source(dial + pitch), Stretch { dial, size: 86_400 * audio_rate })
  var part = dealer.next() else panic("a day has parts"), audio = List<i16>()
  while part.cut.from < 86_399 * audio_rate {
    part = dealer.next() else panic("the last are short")
  }

  _ = part.hear((_, piece) => audio.extend(piece))

  time = 16 * (skipped_audio + part.cut.from)
  angle = (u32.wrap(time) *% plain_step(dial + pitch))
    -% (u32.wrap(time + oscillator_lead) *% plain_step(dial))
  for n, sample in audio {
    turned = tau * F64(angle) / F64(1 << 32) + tones.angle_at(F64(pitch), n, 24_000)
    expect (F64(sample) - 5000.0 * turned.sin()).abs() <= 10.0
  }
}

fn plain_step(hertz: Int) -> Phase { u32(textbook.rounded(F64(hertz) / 384_000.0, 32)) }

// Whatever else is in a tone could land in the band, and be taken for the detector's fault.
test "a tone is a true sine, to within 2 in 10,000" (frequency: Hertz, skipped: u32, size: u8) {
  var source = tone_source(frequency), samples = List.filled(Int(size) + 1, i16(0))
  source.skip(skipped)
  source.fill(edit samples)
  for n, sample in samples {
    angle = (skipped +% u32(n)) *% plain_step(frequency)
    expect (F64(sample) - 10_000.0 * (tau * F64(angle) / F64(1 << 32)).sin()).abs() <= 2.0
  }
}

fn check_silence(dial: Dial, frequency: Hertz) {
  var source = tone_source(frequency)
  heard = listener.hear(edit source, Stretch { dial, size: audio_rate })

  // One in the band has a height of 5,000, and so a power of 12,500,000. This is 70 dB below that.
  expect heard.audio.sum(sample => Int(sample) * sample) <= audio_rate * 5 / 4
  expect tones.peak(heard.audio) <= 2
  for row in heard.text.lines()[..11] { expect row[9..41].is_blank() }
}

test "a tone outside the band isn't heard, from a stretch's first sample to its last" (
  dial: Dial,
  distance: Hertz,
) {
  set_time_limit(120s)

  // This counts up from the band's top, and goes on from 0 Hz up to the dial.
  check_silence(dial, (dial + 12_000 + distance % 180_001) % 192_000)
}

test "nor is a tone on the tallest side lobes" (dial: Dial) {
  set_time_limit(120s)
  for offset in [-66, 12_066] { check_silence(dial, dial + offset) }
}

test "stopping, and going on at the same dial, sounds like never stopping" (seed: Int, dial: Dial) {
  set_time_limit(120s)
  var divided = meadow_source(Meadow(seed)), whole = meadow_source(Meadow(seed))
  first = listener.hear(edit divided, Stretch { dial, size: audio_rate })
  second = listener.hear(edit divided, Stretch { dial, size: audio_rate, start_second: 1 })
  expect first.audio + second.audio
    == listener.hear(edit whole, Stretch { dial, size: 2 * audio_rate }).audio
}
