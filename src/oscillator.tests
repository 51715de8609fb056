fn choices_at(angle: Phase, offsets: [Phase; group_size]) -> (Quarters, [u8; directions_size]) {
  var directions = [u8(0); directions_size]
  quarters = choose(angle, offsets, edit directions).quarters
  (quarters, directions)
}

test "a group's choices hold to both ends of their range, and no further" (
  angle: Phase,
  dial: Hertz,
) {
  offsets = Oscillator(dial, 0).offsets
  var directions = [u8(0); directions_size]
  Choices { quarters, from, width } = choose(angle, offsets, edit directions)
  expect angle -% from < width
  for count in 0..4 {
    first = from +% (u32(count) *% quarter_turn)
    expected = (quarters.plus(u32(count)), directions)
    expect choices_at(first, offsets) == expected and choices_at(first -% 1, offsets) != expected
    expect choices_at(first +% width -% 1, offsets) == expected
    expect choices_at(first +% width, offsets) != expected
  }
}

test "kept choices are those that would be worked out afresh, as the angles drift" {
  dial = each(18_000, 41_500, 55_000, 77_000, 82_200, 100_250, 77_777)
  var oscillator = Oscillator(dial, 12_345)
  var quarters = [Quarters {}; 25], directions = [u8(0); 25 * directions_size]
  for first in 0..5000 by 25 {
    oscillator.advance(edit quarters, edit directions)
    for group in 0..25 {
      angle = u32.wrap(-(12_345 + (first + group) * group_size) * signal.phase_step(dial))
      expected = choices_at(angle, oscillator.offsets)
      expect quarters[group] == expected.0
        and directions.chunk(group, directions_size) == expected.1[..]
    }
  }
}
