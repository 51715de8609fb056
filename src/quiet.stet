// The CORDIC for points that are small enough to turn in 16 bits, which is twice as fast. The bed
// of noise nearly always is. It does just the same arithmetic as the mixer's own, so gets the same
// answers.
must only panic explicitly

import ./oscillator { Quarters, directions_size, goes_forward, group_size, has_bit, rounds }
import ./rotation { Point, point }
import ./signal { Within }

// The rounds take a point that's within these limits up to 31,000 from the origin.
pub const largest_x = 16_384
pub const largest_y = 20_000

pub data Points {
  x: [Within<largest_x>; group_size] = [0; group_size],
  y: [Within<largest_y>; group_size] = [0; group_size],
}

inline fn is_set(mask: u32, k: Int) -> Bool { (mask >> k) & 1 != 0 }

inline fn turn(x: i16, y: i16, shift: Int, is_forward: Bool) -> (i16, i16) {
  (dx, dy) = (y >> shift, x >> shift)
  (if is_forward { x - dx } else { x + dx }, if is_forward { y + dy } else { y - dy })
}

// A group of points after `done` rounds, with no coordinate further than `most` from zero.
pub data Turned<most, done> { x: [Within<most>; group_size], y: [Within<most>; group_size] }

pub spec fn Points.at(self, k: Int) -> Point {
  require 0 <= k < group_size

  point(@x[k], @y[k])
}

// Whether each point has got to just where these choices take it.
pub spec fn has_followed<most, done>(
  turned: Turned<most, done>,
  from: Points,
  quarters: Quarters,
  directions: [u8],
) -> Bool {
  opaque
  every k in 0..group_size {
    point(turned.x[k], turned.y[k]) == from.at(k).steered(quarters, directions, k, done)
  }
}

proof fn mask_has_directions(directions: [u8], round: Size) {
  require directions.size == directions_size and round < rounds
  claim every k in 0..group_size {
    has_bit(directions.load_le32(4 * round), k) == goes_forward(directions, round, k)
  }
}

// A limit that's worked out a round at a time is loose, as if each could add to both coordinates.
// So the first four, which turn the furthest, are taken together.
const after_four = 30_700

inline fn turn_four(
  from_x: Within<largest_x>,
  from_y: Within<largest_y>,
  quarters: Quarters,
  masks: (u32, u32, u32, u32),
  k: Int,
) -> (Within<after_four>, Within<after_four>) {
  proved require 0 <= k < group_size
  claim point(result.0, result.1)
    == point(from_x, from_y)
      .after_quarters(quarters.count(k))
      .after_round(0, has_bit(masks.0, k))
      .after_round(1, has_bit(masks.1, k))
      .after_round(2, has_bit(masks.2, k))
      .after_round(3, has_bit(masks.3, k))

  var x: i16 = if is_set(quarters.has_quarter, k) { -from_y } else { from_x }
  var y: i16 = if is_set(quarters.has_quarter, k) { from_x } else { from_y }
  x = if is_set(quarters.has_half, k) { -x } else { x }
  y = if is_set(quarters.has_half, k) { -y } else { y }
  (x, y) = turn(x, y, 1, is_set(masks.0, k))
  (x, y) = turn(x, y, 2, is_set(masks.1, k))
  (x, y) = turn(x, y, 3, is_set(masks.2, k))
  turn(x, y, 4, is_set(masks.3, k))
}

simd fn start(points: Points, quarters: Quarters, directions: [u8]) -> Turned<after_four, 4> {
  require directions.size == directions_size
  claim has_followed(result, points, quarters, directions)

  proof mask_has_directions(directions, 0)
  proof mask_has_directions(directions, 1)
  proof mask_has_directions(directions, 2)
  proof mask_has_directions(directions, 3)
  masks = (
    directions.load_le32(0),
    directions.load_le32(4),
    directions.load_le32(8),
    directions.load_le32(12),
  )
  var turned = Turned<after_four, 4> { x: [0; group_size], y: [0; group_size] }
  for k in 0..group_size {
    (turned.x[k], turned.y[k]) = turn_four(points.x[k], points.y[k], quarters, masks, k)
  }

  turned
}

// Takes one more round. Shifting 16 bits by 15 already leaves just their sign.
inline fn next<most, done>(
  from: Turned<most, done>,
  directions: [u8],
) -> Turned<most + (most >> min(done + 1, 15)) + 1, done + 1> {
  require directions.size == directions_size
  claim every k in 0..group_size {
    point(result.x[k], result.y[k])
      == point(from.x[k], from.y[k]).after_round(done, goes_forward(directions, done, k))
  }

  mask = directions.load_le32(4 * done)
  var turned = Turned<most + (most >> min(done + 1, 15)) + 1, done + 1> {
    x: [0; group_size],
    y: [0; group_size],
  }

  for k in 0..group_size {
    (turned.x[k], turned.y[k]) = turn(from.x[k], from.y[k], min(done + 1, 15), is_set(mask, k))
  }

  turned
}

pub type Finished = Turned<32_662, rounds>

// Turns two groups side by side, since one alone would keep waiting for its last round.
pub simd fn rotate_two(
  first: Points,
  first_quarters: Quarters,
  ones: [u8],
  second: Points,
  second_quarters: Quarters,
  others: [u8],
) -> (Finished, Finished) {
  require ones.size == directions_size, others.size == directions_size
  claim has_followed(result.0, first, first_quarters, ones)
  claim has_followed(result.1, second, second_quarters, others)

  (a4, b4) = (start(first, first_quarters, ones), start(second, second_quarters, others))
  (a5, b5) = (next(a4, ones), next(b4, others))
  (a6, b6) = (next(a5, ones), next(b5, others))
  (a7, b7) = (next(a6, ones), next(b6, others))
  (a8, b8) = (next(a7, ones), next(b7, others))
  (a9, b9) = (next(a8, ones), next(b8, others))
  (a10, b10) = (next(a9, ones), next(b9, others))
  (a11, b11) = (next(a10, ones), next(b10, others))
  (a12, b12) = (next(a11, ones), next(b11, others))
  (a13, b13) = (next(a12, ones), next(b12, others))
  (a14, b14) = (next(a13, ones), next(b13, others))
  (a15, b15) = (next(a14, ones), next(b14, others))
  (next(a15, ones), next(b15, others))
}
