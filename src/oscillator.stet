// The mixer's oscillator. It turns each sample's angle into the CORDIC's choices: the nearest
// quarter turn, and then which way each round goes. Those don't depend on the sound.
//
// At a dial such as 41.5 kHz the angles soon come round again, all but for a slow drift. So each
// group's choices are kept, and used until the drift would change one of them.
must only panic explicitly

import math { tau }
import ./design
import ./signal { Hertz, Phase, meadow_rate }

pub const rounds = 16
pub const group_size = 32

const quarter_turn = 1 << 30
const eighth_turn = 1 << 29

// Round k turns by the angle whose tangent is 2^-(k + 1). These add up to 55 degrees, which is
// enough for what's left after the nearest quarter turn.
type RoundAngle = i32 where 0 <= it <= eighth_turn
const round_angles: [RoundAngle; rounds] = design.tabulate(k => round_angle(k))

pub fn round_tangent(round: Size) -> F64 { F64(0.5).powi(round + 1) }

fn round_angle(round: Size) -> RoundAngle {
  angle = round_tangent(round).atan() / tau * F64(1 << 32)
  i32(angle.round().to_int(0, eighth_turn) else panic("a round turns by less than 45 degrees"))
}

// Where a point has got to before each round, if all the earlier ones went backward. That's
// measured from an eighth of a turn before its nearest quarter.
type Threshold = i32 where -eighth_turn <= it <= eighth_turn
const thresholds: [Threshold; rounds] = design.tabulate(k => threshold(k))

fn threshold(round: Size) -> Threshold {
  require round < rounds

  var angle = eighth_turn
  for k in 0..round { angle -= round_angles[k] }
  Threshold.of(angle) else panic("the rounds turn by less than a quarter")
}

// A group's directions say which of its samples go forward in each round. They're four bytes a
// round, with a bit for each sample, so that a vector of either 16 or 32 lanes can load its own
// bits.
pub const directions_size = 4 * rounds

// How many quarter turns each sample of a group takes, as that number's low bit and its high one.
pub data Quarters { has_quarter: u32 = 0, has_half: u32 = 0 }

// Adds the same number of quarter turns to each sample's, as a binary sum.
inline fn Quarters.plus(self, count: u32) -> Quarters {
  low = 0 -% (count & 1)
  high = 0 -% ((count >> 1) & 1)
  Quarters { has_quarter: @has_quarter ^ low, has_half: @has_half ^ high ^ (@has_quarter & low) }
}

// A group's choices hold while its first angle is in `from..from + width`. They also hold a whole
// number of quarter turns from there, apart from the `quarters`.
pub data Choices { quarters: Quarters = Quarters {}, from: Phase = 0, width: u32 = 0 }

// With a longer period than this, the drift changes the choices too often for keeping them to pay.
const longest_period = 16
type Slot = Int where 0 <= it < longest_period

// At a multiple of this frequency, a group takes a whole number of quarter turns.
const group_frequency = meadow_rate / (4 * group_size)

pub type Oscillator {
  kept_directions: [u8; longest_period * directions_size] = [0; longest_period * directions_size],
  kept: [Choices; longest_period] = [Choices {}; longest_period],
  offsets: [Phase; group_size],  // How far each sample of a group is from the first.
  stride: Phase,                 // How far one group is from the next.
  angle: Phase,                  // The next sample's.
  period: Int,                   // This many groups take a whole number of quarter turns.
  slot: Slot = 0,
}

// It turns backward, from where it would be `head_start` samples after angle zero.
pub fn Oscillator.new(frequency: Hertz, head_start: Int) -> Oscillator {
  step = 0 -% signal.phase_step(frequency)
  var offsets = [Phase(0); group_size]
  for k in 0..group_size { offsets[k] = step *% u32(k) }
  Oscillator {
    offsets,
    stride: step *% group_size,
    angle: step *% u32.wrap(head_start),
    period: group_frequency / max(frequency.gcd(group_frequency), 1),
  }
}

// Works out the choices for the next groups.
pub simd fn Oscillator.advance(edit self, edit quarters: [Quarters], edit directions: [u8]) {
  require directions.size == quarters.size * directions_size

  var angle = @angle, slot = @slot
  (stride, period) = (@stride, @period)
  if period > longest_period {
    for group in 0..quarters.size {
      quarters[group] =
        choose(angle, @offsets, edit directions.chunk(group, directions_size)).quarters
      angle = angle +% stride
    }
  } else {
    for group in 0..quarters.size {
      if (angle -% @kept[slot].from) % quarter_turn >= @kept[slot].width {
        @kept[slot] = choose(angle, @offsets, edit @kept_directions.chunk(slot, directions_size))
      }

      for k in 0..directions_size {
        directions[group * directions_size + k] = @kept_directions[slot * directions_size + k]
      }

      quarters[group] = @kept[slot].quarters.plus((angle -% @kept[slot].from) / quarter_turn)
      angle = angle +% stride
      slot = if slot + 1 < period { slot + 1 } else { 0 }
    }
  }

  (@angle, @slot) = (angle, slot)
}

pub inline fn choose(
  first_angle: Phase,
  offsets: [Phase; group_size],
  edit directions: [u8],
) -> Choices {
  require directions.size == directions_size

  // Each choice compares an angle with a threshold. As angles, the least of those differences is
  // how far it's past the one below, and the greatest is a whole turn less how far it's short of
  // the next.
  var least = [[Phase(0); 16]; 2], greatest = [[Phase(0); 16]; 2], angles = [[i32(0); 16]; 2]
  var quarters = Quarters {}
  for half in 0..2 {
    var has_quarter: u32 = 0, has_half: u32 = 0
    for k in 0..16 {
      centered = first_angle +% offsets[16 * half + k] +% eighth_turn
      has_quarter |= if (centered & quarter_turn) != 0 { u32(1) << k } else { 0 }
      has_half |= if (centered & (2 * quarter_turn)) != 0 { u32(1) << k } else { 0 }
      angles[half][k] = i32(centered % quarter_turn)
      least[half][k] = centered % quarter_turn
      greatest[half][k] = centered | (3 * quarter_turn)
    }

    quarters.has_quarter |= has_quarter <<% (16 * half)
    quarters.has_half |= has_half <<% (16 * half)
  }

  // Going forward in place of backward gains twice the round's angle on the later thresholds.
  for round in 0..rounds {
    (edge, gained) = (thresholds[round], 2 * round_angles[round])
    for half in 0..2 {
      var forward: u16 = 0
      for k in 0..16 {
        angle = angles[half][k]
        forward |= if angle >= edge { u16(1) << k } else { 0 }
        angles[half][k] = if angle >= edge { angle - gained } else { angle }
        least[half][k] = min(least[half][k], u32.wrap(angle) -% u32.wrap(edge))
        greatest[half][k] = max(greatest[half][k], u32.wrap(angle) -% u32.wrap(edge))
      }

      directions.store_le16(4 * round + 2 * half, forward)
    }
  }

  var behind = u32.max_value(), ahead = u32(0)
  for k in 0..16 {
    behind = min(behind, min(least[0][k], least[1][k]))
    ahead = max(ahead, max(greatest[0][k], greatest[1][k]))
  }

  Choices { quarters, from: first_angle -% behind, width: behind -% ahead }
}
