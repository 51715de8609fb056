import ./listener { Notes }

// One detector hears the whole stretch, on one core.
fn hear_plainly(edit source: Source, stretch: Stretch) -> Notes {
  var samples = List.filled(stretch.seconds * meadow_rate, i16(0)), notes = Notes {}
  source.fill(edit samples)
  var whole = Detector(stretch.dial), drawing = Trace(stretch.dial, stretch.start_second)
  whole.feed(samples, edit notes.audio)
  whole.finish(edit notes.audio)
  drawing.feed(trace.columns_of(List.filled(trace.lead_in, i16(0)) + notes.audio), edit notes.text)
  drawing.finish(edit notes.text)
  notes
}

fn check(take source: Source, stretch: Stretch) {
  var plain = copy source
  expect listener.hear(edit source, stretch) == hear_plainly(edit plain, stretch)

  // The source is left at the end of the stretch, for the next one.
  var expected = [i16(0); 20_000], found = [i16(0); 20_000]
  plain.fill(edit expected)
  source.fill(edit found)
  expect found == expected
}

test "the parts join up into just what one detector hears" (
  seed: Int,
  dial: Dial,
  chunk_size: ChunkSize,
) {
  set_time_limit(120s)
  check(meadow_source(Meadow(seed)), Stretch { dial, seconds: 1, chunk_size })
}

test "so do longer parts, of the meadow and of a tone" {
  set_time_limit(120s)
  source = if each(true, false) { meadow_source(Meadow(4)) } else { tone_source(81_234) }
  check(source, Stretch { dial: 77_000, seconds: 3 })
}

test "so does a part that's passed on in more than one piece" {
  set_time_limit(120s)
  check(meadow_source(Meadow(7)), Stretch { dial: 41_500, seconds: 8, chunk_size: 20_001 })
}

test "a stretch of any length is dealt out whole, in whole columns" (seconds: Seconds) {
  var dealer = Dealer(tone_source(1000), Stretch { dial: 40_000, seconds }), at = 0
  while dealer.next() is some(part) {
    expect part.from == at and part.to > at and part.to % trace.column_size == 0
    at = part.to
  }

  expect at == seconds * audio_rate
}
