import ./design
import ./exact
import ./signal { Phase }

// Each lane is at its own angle, and the second group is a copy of the first with y reversed.
fn check(x: Within<largest_x>, y: Within<largest_y>, angle: Phase, step: Phase) {
  offsets: [Phase; group_size] = design.tabulate(k => step *% u32(k))
  var ones = [u8(0); directions_size], others = [u8(0); directions_size]
  first = oscillator.choose(angle, offsets, edit ones).quarters
  second = oscillator.choose(~angle, offsets, edit others).quarters
  points = Points { x: [x; group_size], y: [y; group_size] }
  (a, b) = rotate_two(points, first, ones, Points { ..points, y: [-y; group_size] }, second, others)
  for k, offset in offsets {
    expect (Int(a.x[k]), Int(a.y[k])) == exact.rotate(x, y, angle +% offset)
    expect (Int(b.x[k]), Int(b.y[k])) == exact.rotate(x, -y, ~angle +% offset)
  }
}

test "a small point lands exactly where the slow version's does" (
  x: Within<largest_x>,
  y: Within<largest_y>,
  angle: Phase,
  step: Phase,
) {
  check(x, y, angle, step)
}

test "so do the largest, all the way around" {
  x = each(i16(-16_384), i16(16_384))
  for part in 0..64 { check(x, largest_y, u32(part << 26), 1 << 21) }
}
