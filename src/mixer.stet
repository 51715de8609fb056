// The mixer shifts a quadrature pair down in frequency, by turning each of its points backward
// through a growing angle. It turns them by CORDIC, which needs only shifts and additions.
must only panic explicitly

part proofs/mixer

import ./design
import ./oscillator {
  Oscillator, Quarters, angle_at, directions_of, directions_size, goes_forward, group_size, has_bit,
  rounds,
}
import ./quiet { Points }
import ./rotation { Point, point }
import ./signal { Hertz, Phase, Within, block_size }

// The pair keeps this many bits after the point, so that the mixer's rounding isn't heard. The
// quadrature comes with them already.
pub const fraction_bits = 4

pub type Input = i32 where -(1 << 21) <= it <= 1 << 21
pub type Output = i32 where -(1 << 23) <= it <= 1 << 23

// Each round also moves the point a little further out. The filters make up for that.
pub const growth: F64 = total_growth()

fn total_growth() -> F64 {
  var product = 1.0
  for round in 0..rounds { product *= oscillator.round_tangent(round).hypot(1.0) }
  product
}

// How large a coordinate can be before each round, and after the last.
const room: [Output; rounds + 1] = room_from(1 << 21)

fn room_from(start: Output) -> [Output; rounds + 1] {
  var sizes: [Output; rounds + 1] = [start; rounds + 1]
  for k in 0..rounds {
    grown = sizes[k] + (sizes[k] >> (k + 1)) + 1
    sizes[k + 1] = Output.of(grown) else panic("the rounds stretch a coordinate by less than 4")
  }

  sizes
}

inline fn is_set(mask: u32, k: Int) -> Bool { (mask >> k) & 1 != 0 }

inline fn turn_by_quarters(x: i32, y: i32, quarters: Quarters, k: Int) -> (i32, i32) {
  a = if is_set(quarters.has_quarter, k) { -y } else { x }
  b = if is_set(quarters.has_quarter, k) { x } else { y }
  if is_set(quarters.has_half, k) { (-a, -b) } else { (a, b) }
}

inline fn turn(x: i32, y: i32, shift: Int, is_forward: Bool) -> (i32, i32) {
  (dx, dy) = (y >> shift, x >> shift)
  (if is_forward { x - dx } else { x + dx }, if is_forward { y + dy } else { y - dy })
}

spec fn fits(x: Int, y: Int, size: Int) -> Bool { -size <= x <= size and -size <= y <= size }

type Row = [Output; 16]

// One round, for half a group.
inline fn turn_row(edit x: Row, edit y: Row, round: Size, forward: u16) {
  proved require round < rounds and every k in 0..16 { fits(x[k], y[k], room[round]) }
  claim every k in 0..16 { fits(x[k], y[k], room[round + 1]) }
  claim every k in 0..16 {
    point(x[k], y[k]) == point((old x)[k], (old y)[k]).after_round(round, has_bit(forward, k))
  }

  for k in 0..16 {
    (x[k], y[k]) = turn(x[k], y[k], round + 1, (forward >> k) & 1 != 0)
  }
}

// Sample n of a quadrature pair.
pub spec fn pair_at(in_phase: [i16], quadrature: [Input], n: Int) -> Point {
  require 0 <= n < in_phase.size and n < quadrature.size

  point(in_phase[n] * (1 << fraction_bits), quadrature[n])
}

inline fn start_row(
  in_phase: [i16],
  quadrature: [Input],
  quarters: Quarters,
  first: Size,
) -> (Row, Row) {
  require in_phase.size == group_size, quadrature.size == group_size, first <= 16
  claim every k in 0..16 { fits(result.0[k], result.1[k], room[0]) }
  claim every k in 0..16 {
    point(result.0[k], result.1[k])
      == pair_at(in_phase, quadrature, first + k).after_quarters(quarters.count(first + k))
  }

  var x: Row = [0; 16], y: Row = [0; 16]
  own = Quarters {
    has_quarter: quarters.has_quarter >> first,
    has_half: quarters.has_half >> first,
  }

  for k in 0..16 {
    (x[k], y[k]) = turn_by_quarters(
      i32(in_phase[first + k]) * (1 << fraction_bits),
      quadrature[first + k],
      own,
      k,
    )
  }

  (x, y)
}

// Turns a group of points counterclockwise, and multiplies them by `growth`.
inline fn rotate(
  in_phase: [i16],
  quadrature: [Input],
  quarters: Quarters,
  directions: [u8],
) -> ([Row; 2], [Row; 2]) {
  require in_phase.size == group_size, quadrature.size == group_size
  require directions.size == directions_size
  claim every k in 0..group_size {
    point(result.0[k / 16][k % 16], result.1[k / 16][k % 16])
      == pair_at(in_phase, quadrature, k).steered(quarters, directions, k, rounds)
  }

  var (x0, y0) = start_row(in_phase, quadrature, quarters, 0)
  var (x1, y1) = start_row(in_phase, quadrature, quarters, 16)
  for round in 0..rounds {
    // The points grow by no more than the rounds so far allow.
    invariant every k in 0..16 {
      fits(x0[k], y0[k], room[round]) and fits(x1[k], y1[k], room[round])
    }

    invariant every k in 0..16 {
      point(x0[k], y0[k])
        == pair_at(in_phase, quadrature, k).steered(quarters, directions, k, round)
    }

    invariant every k in 0..16 {
      point(x1[k], y1[k])
        == pair_at(in_phase, quadrature, 16 + k).steered(quarters, directions, 16 + k, round)
    }

    turn_row(edit x0, edit y0, round, directions.load_le16(4 * round))
    turn_row(edit x1, edit y1, round, directions.load_le16(4 * round + 2))
  }

  ([x0, x1], [y0, y1])
}

const groups = block_size / group_size

pub const highest = 128

// A block of the mixer's output. Each sample is in two parts, as high * 2^16 + low.
pub data Mixed {
  real_low: [Within<32_768>; block_size] = [0; block_size],
  imaginary_low: [Within<32_768>; block_size] = [0; block_size],
  real_high: [Within<highest>; block_size] = [0; block_size],
  imaginary_high: [Within<highest>; block_size] = [0; block_size],
  loud_groups: u32 = 0,  // A bit for each group that has a high part other than zero.
}

pub spec fn Mixed.at(self, n: Int) -> Point {
  require 0 <= n < block_size

  point(@real_high[n] * 65_536 + @real_low[n], @imaginary_high[n] * 65_536 + @imaginary_low[n])
}

pub spec fn Mixed.points(self) -> [Point] { range_list(0, block_size).map(n => @at(n)) }

// Whether every high part that isn't zero is in a group that's marked as loud.
pub spec fn Mixed.is_marked(self) -> Bool {
  every n in 0..block_size {
    has_bit(@loud_groups, n / group_size) or (@real_high[n] == 0 and @imaginary_high[n] == 0)
  }
}

pub type Mixer {
  pub readonly oscillator: Oscillator,
  points: [Points; groups] = [Points {}; groups],
  quarters: [Quarters; groups] = [Quarters {}; groups],
  directions: [u8; groups * directions_size] = [0; groups * directions_size],
}

// Its oscillator was at angle zero `head_start` samples before the first.
pub fn Mixer.new(frequency: Hertz, head_start: Int) -> Mixer {
  claim result.oscillator.frequency == frequency
  claim result.oscillator.angle == angle_at(frequency, head_start)

  Mixer { oscillator: Oscillator(frequency, head_start) }
}

// Shifts the next block's pair down by the oscillator's frequency.
pub simd fn Mixer.shift_down(
  edit self,
  in_phase: [i16],
  quadrature: [Input; block_size],
  edit mixed: Mixed,
) {
  require in_phase.size == block_size
  claim @oscillator.frequency == old @oscillator.frequency
  claim @oscillator.angle == old @oscillator.angle +% angle_at(@oscillator.frequency, block_size)

  // Each sample is turned through the oscillator's angle for it, and loses nothing, however loud.
  spec frequency = old @oscillator.frequency
  spec angle = old @oscillator.angle
  claim every n in 0..block_size {
    mixed.at(n) == pair_at(in_phase, quadrature, n).rotated(angle +% angle_at(frequency, n), rounds)
  }

  claim mixed.is_marked()

  @oscillator.advance(edit @quarters, edit @directions)
  steer(in_phase, quadrature, @quarters, @directions, edit @points, edit mixed)
  prove every n in 0..block_size {
    steered_at(in_phase, quadrature, @quarters, @directions, n)
      == pair_at(in_phase, quadrature, n).rotated(angle +% angle_at(frequency, n), rounds)
  } by {
    sample_is_rotated(in_phase, quadrature, @quarters, @directions, frequency, angle, n)
  }
}

// Turns a block's points by the choices for each. `points` is only room to work in.
inline fn steer(
  in_phase: [i16],
  quadrature: [Input; block_size],
  quarters: [Quarters; groups],
  directions: [u8; groups * directions_size],
  edit points: [Points; groups],
  edit mixed: Mixed,
) {
  require in_phase.size == block_size
  claim every n in 0..block_size {
    mixed.at(n) == steered_at(in_phase, quadrature, quarters, directions, n)
  }

  claim mixed.is_marked()

  // These have a bit for each group.
  var quiet_groups: u32 = 0, loud_groups: u32 = 0
  for at in 0..block_size by group_size {
    invariant every group in at / group_size..groups { not has_bit(quiet_groups, group) }
    invariant every group in 0..at / group_size {
      if has_bit(quiet_groups, group) { holds_group(points[group], in_phase, quadrature, group) }
    }

    is_quiet = narrow(
      in_phase[at..at + group_size],
      quadrature[at..at + group_size],
      edit points[at / group_size],
    )
    proof bit_is_added(quiet_groups, at / group_size, is_quiet)
    quiet_groups |= u32(is_quiet) << (at / group_size)
  }

  for n in 0..block_size { (mixed.real_high[n], mixed.imaginary_high[n]) = (0, 0) }

  // If there's an odd number of quiet groups, the last is paired with itself.
  var left = quiet_groups
  while left != 0 {
    invariant every group in 0..groups {
      if has_bit(left, group) { has_bit(quiet_groups, group) }
    }

    invariant every n in 0..block_size {
      if has_bit(quiet_groups, n / group_size) and not has_bit(left, n / group_size) {
        point(mixed.real_low[n], mixed.imaginary_low[n])
          == steered_at(in_phase, quadrature, quarters, directions, n)
      }
    }

    proof lowest_bit_is_taken(left)
    first = left.trailing_zeros()
    left &= left - 1
    proof lowest_bit_is_taken(left)
    second = if left != 0 { left.trailing_zeros() } else { first }
    left &= left -% 1
    (one, other) = quiet.rotate_two(
      points[first],
      quarters[first],
      directions.chunk(first, directions_size),
      points[second],
      quarters[second],
      directions.chunk(second, directions_size),
    )
    proof quiet_group_is_steered(
      one,
      points[first],
      in_phase,
      quadrature,
      quarters,
      directions,
      first,
    )
    proof quiet_group_is_steered(
      other,
      points[second],
      in_phase,
      quadrature,
      quarters,
      directions,
      second,
    )
    put_group(edit mixed.real_low, first, one.x)
    put_group(edit mixed.imaginary_low, first, one.y)
    put_group(edit mixed.real_low, second, other.x)
    put_group(edit mixed.imaginary_low, second, other.y)
  }

  left = ~quiet_groups
  while left != 0 {
    invariant every n in 0..block_size {
      has_bit(left, n / group_size)
        or mixed.at(n) == steered_at(in_phase, quadrature, quarters, directions, n)
    }

    // Only a group that's been marked as loud has any high part.
    invariant every n in 0..block_size {
      has_bit(loud_groups, n / group_size)
        or (mixed.real_high[n] == 0 and mixed.imaginary_high[n] == 0)
    }

    proof lowest_bit_is_taken(left)
    group = left.trailing_zeros()
    left &= left - 1
    at = group * group_size
    (x, y) = rotate(
      in_phase[at..at + group_size],
      quadrature[at..at + group_size],
      quarters[group],
      directions.chunk(group, directions_size),
    )
    (x_high, x_low) = parts_of(x)
    (y_high, y_low) = parts_of(y)
    put_group(edit mixed.real_low, group, x_low)
    put_group(edit mixed.imaginary_low, group, y_low)
    put_group(edit mixed.real_high, group, x_high)
    put_group(edit mixed.imaginary_high, group, y_high)
    var loud: u32 = 0
    for k in 0..group_size {
      invariant loud != 0 or every j in 0..k { x_high[j] == 0 and y_high[j] == 0 }

      loud |= if (x_high[k] | y_high[k]) != 0 { u32(1) << k } else { 0 }
    }

    loud_groups |= if loud != 0 { u32(1) << group } else { 0 }
  }

  mixed.loud_groups = loud_groups
}

inline fn put_group<most, given>(
  edit block: [Within<most>; block_size],
  group: Size,
  samples: [Within<given>; group_size],
) {
  require group < groups
  claim every n in 0..block_size {
    block[n] == if n / group_size == group { samples[n % group_size] } else { (old block)[n] }
  }

  for k in 0..group_size { block[group * group_size + k] = samples[k] }
}

// Puts a group in 16 bits, and returns true if all of it is within the limits for that.
inline fn narrow(in_phase: [i16], quadrature: [Input], edit points: Points) -> Bool {
  require in_phase.size == group_size, quadrature.size == group_size

  // It's true exactly when the clamps have lost nothing.
  claim result == every k in 0..group_size {
    points.x[k] == in_phase[k] * (1 << fraction_bits) and points.y[k] == quadrature[k]
  }

  var too_large: u32 = 0, ys = [i16(0); group_size]
  for k in 0..group_size { ys[k] = i16(quadrature[k].clamp(-32_768, 32_767)) }
  var x: [Within<quiet.largest_x>; group_size] = [0; group_size]
  var y: [Within<quiet.largest_y>; group_size] = [0; group_size]
  for k in 0..group_size {
    sample = in_phase[k].clamp(-1024, 1024)
    x[k] = sample * (1 << fraction_bits)
    y[k] = ys[k].clamp(-quiet.largest_y, quiet.largest_y)
    too_large |= if ((sample ^ in_phase[k]) | (y[k] ^ ys[k])) != 0 { u32(1) << k } else { 0 }
  }

  points = Points { x, y }
  too_large == 0
}

inline fn parts_of(
  rows: [Row; 2],
) -> ([Within<highest>; group_size], [Within<32_768>; group_size]) {
  // The high part makes up for all that the low one loses by wrapping.
  claim every k in 0..group_size { result.0[k] * 65_536 + result.1[k] == rows[k / 16][k % 16] }

  var whole: [Output; group_size] = [0; group_size]
  for half in 0..2 {
    for k in 0..16 { whole[16 * half + k] = rows[half][k] }
  }

  var high: [Within<highest>; group_size] = [0; group_size]
  var low: [Within<32_768>; group_size] = [0; group_size]
  for k in 0..group_size {
    high[k] = i16((whole[k] + (1 << 15)) >> 16)
    low[k] = i16.wrap(whole[k])
  }

  (high, low)
}
