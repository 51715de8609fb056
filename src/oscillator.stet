// The mixer's oscillator. It turns each sample's angle into the CORDIC's choices: the nearest
// quarter turn, and then which way each round goes. Those don't depend on the sound.
//
// At a dial such as 41.5 kHz the angles soon come round again, all but for a slow drift. So each
// group's choices are kept, and used until the drift would change one of them.
must only panic explicitly

part proofs/oscillator

import math { tau }
import ./design
import ./signal { Hertz, Phase, meadow_rate }

pub const rounds = 16
pub const group_size = 32

const quarter_turn = 1 << 30
const eighth_turn = 1 << 29

// Round k turns by the angle whose tangent is 2^-(k + 1). These add up to 55 degrees, which is
// enough for what's left after the nearest quarter turn.
type RoundAngle = i32 where 0 <= it <= eighth_turn
const round_angles: [RoundAngle; rounds] = design.tabulate(k => round_angle(k))

pub fn round_tangent(round: Size) -> F64 { F64(0.5).powi(round + 1) }

fn round_angle(round: Size) -> RoundAngle {
  angle = round_tangent(round).atan() / tau * F64(1 << 32)
  i32(angle.round().to_int(0, eighth_turn) else panic("a round turns by less than 45 degrees"))
}

// Where a point has got to before each round, if all the earlier ones went backward. That's
// measured from an eighth of a turn before its nearest quarter.
type Threshold = i32 where -eighth_turn <= it <= eighth_turn
const thresholds: [Threshold; rounds] = design.tabulate(k => threshold(k))

fn threshold(round: Size) -> Threshold {
  require round < rounds

  var angle = eighth_turn
  for k in 0..round { angle -= round_angles[k] }
  Threshold.of(angle) else panic("the rounds turn by less than a quarter")
}

// A group's directions say which of its samples go forward in each round. They're four bytes a
// round, with a bit for each sample, so that a vector of either 16 or 32 lanes can load its own
// bits.
pub const directions_size = 4 * rounds

// How many quarter turns each sample of a group takes, as that number's low bit and its high one.
pub data Quarters { has_quarter: u32 = 0, has_half: u32 = 0 }

// The CORDIC's choices, the slow and obvious way. It first takes this many quarter turns.
pub spec fn nearest_quarter(angle: Phase) -> Int { (angle + eighth_turn) / quarter_turn % 4 }

// This much of the angle is then left after `done` rounds. The next goes forward unless it's
// negative.
pub spec fn angle_left(angle: Phase, done: Int) -> Int {
  require 0 <= done <= rounds

  if done == 0 { return (angle + eighth_turn) % quarter_turn - eighth_turn }
  left = angle_left(angle, done - 1)
  if left >= 0 { left - round_angles[done - 1] } else { left + round_angles[done - 1] }
}

pub spec fn has_bit(mask: u32, k: Int) -> Bool { 0 <= k < 32 and (mask >> k) & 1 != 0 }

pub spec fn Quarters.count(self, k: Int) -> Int {
  (if has_bit(@has_quarter, k) { 1 } else { 0 }) + (if has_bit(@has_half, k) { 2 } else { 0 })
}

pub spec fn goes_forward(directions: [u8], round: Int, k: Int) -> Bool {
  has_bit(directions.get(4 * round + k / 8) else 0, k % 8)
}

// Whether a group's choices for its sample k are those for this angle.
pub spec fn steers(quarters: Quarters, directions: [u8], k: Int, angle: Phase) -> Bool {
  quarters.count(k) == nearest_quarter(angle) and every round in 0..rounds {
    goes_forward(directions, round, k) == (angle_left(angle, round) >= 0)
  }
}

// Adds the same number of quarter turns to each sample's, as a binary sum.
inline fn Quarters.plus(self, count: u32) -> Quarters {
  claim every k in 0..group_size { result.count(k) == (@count(k) + count) % 4 }

  low = 0 -% (count & 1)
  high = 0 -% ((count >> 1) & 1)
  Quarters { has_quarter: @has_quarter ^ low, has_half: @has_half ^ high ^ (@has_quarter & low) }
}

// A group's choices hold while its first angle is in `from..from + width`. They also hold a whole
// number of quarter turns from there, apart from the `quarters`.
pub data Choices { quarters: Quarters = Quarters {}, from: Phase = 0, width: u32 = 0 }

// With a longer period than this, the drift changes the choices too often for keeping them to pay.
const longest_period = 16
type Slot = Int where 0 <= it < longest_period

// At a multiple of this frequency, a group takes a whole number of quarter turns.
const group_frequency = meadow_rate / (4 * group_size)

pub type Oscillator {
  kept_directions: [u8; longest_period * directions_size] = [0; longest_period * directions_size],
  kept: [Choices; longest_period] = [Choices {}; longest_period],
  offsets: [Phase; group_size],  // How far each sample of a group is from the first.
  stride: Phase,                 // How far one group is from the next.
  pub readonly angle: Phase,     // The next sample's.
  period: Int,                   // This many groups take a whole number of quarter turns.
  slot: Slot = 0,
  pub readonly frequency: ProofOnly<Hertz>,
}
  // Every step is the frequency's, within a group and from one to the next.
  claim every k in 0..group_size { @offsets[k] == angle_at(@frequency, k) }
  claim @stride == angle_at(@frequency, group_size)

  // The choices that are kept are right for every angle that they'd be used at.
  claim every slot in 0..longest_period {
    @kept[slot].hold(@offsets, directions_of(@kept_directions, slot))
  }

// The angle of an oscillator that turns backward, this many samples after it was at zero.
pub spec fn angle_at(frequency: Hertz, samples: Int) -> Phase {
  signal.wrapped(-samples * signal.phase_step(frequency))
}

// Whether a group has the choices for each of its samples, if its first is at this angle.
pub spec fn steers_group(
  quarters: Quarters,
  directions: [u8],
  frequency: Hertz,
  angle: Phase,
) -> Bool {
  opaque
  every k in 0..group_size {
    steers(quarters, directions, k, angle +% angle_at(frequency, k))
  }
}

pub spec fn directions_of(directions: [u8], group: Int) -> [u8] {
  require 0 <= group and (group + 1) * directions_size <= directions.size

  directions[group * directions_size..(group + 1) * directions_size]
}

// It turns backward, from where it would be `head_start` samples after angle zero.
pub fn Oscillator.new(frequency: Hertz, head_start: Int) -> Oscillator {
  claim result.frequency == frequency and result.angle == angle_at(frequency, head_start)

  step = 0 -% signal.phase_step(frequency)
  var offsets = [Phase(0); group_size]
  for k in 0..group_size { offsets[k] = step *% u32(k) }
  Oscillator {
    offsets,
    stride: step *% group_size,
    angle: step *% u32.wrap(head_start),
    period: group_frequency / max(frequency.gcd(group_frequency), 1),
    frequency: proof_only(frequency),
  }
}

// Works out the choices for the next groups.
pub simd fn Oscillator.advance(edit self, edit quarters: [Quarters], edit directions: [u8]) {
  require directions.size == quarters.size * directions_size

  // It stays in tune, and moves on by one step for each sample.
  claim @frequency == old @frequency
  claim @angle == old @angle +% angle_at(@frequency, quarters.size * group_size)

  // Each sample gets the choices for its own angle.
  claim every group in 0..quarters.size {
    steers_group(
      quarters[group],
      directions_of(directions, group),
      @frequency,
      old @angle +% angle_at(@frequency, group * group_size),
    )
  }

  var angle = @angle, slot = @slot
  (stride, period) = (@stride, @period)
  if period > longest_period {
    for group in 0..quarters.size {
      invariant angle == @angle +% angle_at(@frequency, group * group_size)
      invariant every done in 0..group {
        steers_group(
          quarters[done],
          directions_of(directions, done),
          @frequency,
          @angle +% angle_at(@frequency, done * group_size),
        )
      }

      quarters[group] =
        choose(angle, @offsets, edit directions.chunk(group, directions_size)).quarters
      angle = angle +% stride
    }
  } else {
    for group in 0..quarters.size {
      invariant angle == @angle +% angle_at(@frequency, group * group_size)

      // Each slot's choices stay right for the whole of its range.
      invariant every other in 0..longest_period {
        @kept[other].hold(@offsets, directions_of(@kept_directions, other))
      }

      if (angle -% @kept[slot].from) % quarter_turn >= @kept[slot].width {
        @kept[slot] = choose(angle, @offsets, edit @kept_directions.chunk(slot, directions_size))
      }

      for k in 0..directions_size {
        directions[group * directions_size + k] = @kept_directions[slot * directions_size + k]
      }

      quarters[group] = @kept[slot].quarters.plus((angle -% @kept[slot].from) / quarter_turn)
      prove directions_of(directions, group) == directions_of(@kept_directions, slot)
      proof use_kept(@kept[slot], @offsets, directions_of(directions, group), @frequency, angle)
      angle = angle +% stride
      slot = if slot + 1 < period { slot + 1 } else { 0 }
    }
  }

  (@angle, @slot) = (angle, slot)
}

pub inline fn choose(
  first_angle: Phase,
  offsets: [Phase; group_size],
  edit directions: [u8],
) -> Choices {
  require directions.size == directions_size
  claim every k in 0..group_size {
    steers(result.quarters, directions, k, first_angle +% offsets[k])
  }

  claim result.hold(offsets, directions)
    and (first_angle -% result.from) % quarter_turn < result.width

  // Each choice compares an angle with a threshold. As angles, the least of those differences is
  // how far it's past the one below, and the greatest is a whole turn less how far it's short of
  // the next.
  var least = [[Phase(0); 16]; 2], greatest = [[Phase(0); 16]; 2], angles = [[i32(0); 16]; 2]
  var quarters = Quarters {}
  for half in 0..2 {
    // The halves so far are ready for the first round.
    invariant every h in 0..half {
      every j in 0..16 {
        is_after(first_angle +% offsets[16 * h + j], 0, angles[h][j], least[h][j], greatest[h][j])
      }
    }

    invariant every j in 0..group_size {
      quarters.count(j)
        == if j < 16 * half { nearest_quarter(first_angle +% offsets[j]) } else { 0 }
    }

    var has_quarter: u32 = 0, has_half: u32 = 0
    for k in 0..16 {
      invariant every h in 0..2 {
        every j in 0..16 {
          if h < half or (h == half and j < k) {
            is_after(
              first_angle +% offsets[16 * h + j],
              0,
              angles[h][j],
              least[h][j],
              greatest[h][j],
            )
          }
        }
      }

      invariant every j in 0..group_size {
        Quarters { has_quarter, has_half }.count(j)
          == if j < k { nearest_quarter(first_angle +% offsets[16 * half + j]) } else { 0 }
      }

      centered = first_angle +% offsets[16 * half + k] +% eighth_turn
      has_quarter |= if (centered & quarter_turn) != 0 { u32(1) << k } else { 0 }
      has_half |= if (centered & (2 * quarter_turn)) != 0 { u32(1) << k } else { 0 }
      angles[half][k] = i32(centered % quarter_turn)
      least[half][k] = centered % quarter_turn
      greatest[half][k] = centered | (3 * quarter_turn)
      proof lane_starts(first_angle +% offsets[16 * half + k], centered)
    }

    quarters.has_quarter |= has_quarter <<% (16 * half)
    quarters.has_half |= has_half <<% (16 * half)
  }

  // Going forward in place of backward gains twice the round's angle on the later thresholds.
  for round in 0..rounds {
    invariant every h in 0..2 {
      every j in 0..16 {
        is_after(
          first_angle +% offsets[16 * h + j],
          round,
          angles[h][j],
          least[h][j],
          greatest[h][j],
        )
      }
    }

    invariant every r in 0..round {
      every j in 0..group_size {
        goes_forward(directions, r, j) == (angle_left(first_angle +% offsets[j], r) >= 0)
      }
    }

    (edge, gained) = (thresholds[round], 2 * round_angles[round])
    for half in 0..2 {
      invariant every h in 0..2 {
        every j in 0..16 {
          is_after(
            first_angle +% offsets[16 * h + j],
            if h < half { round + 1 } else { round },
            angles[h][j],
            least[h][j],
            greatest[h][j],
          )
        }
      }

      var forward: u16 = 0
      for k in 0..16 {
        invariant every h in 0..2 {
          every j in 0..16 {
            is_after(
              first_angle +% offsets[16 * h + j],
              if h < half or (h == half and j < k) { round + 1 } else { round },
              angles[h][j],
              least[h][j],
              greatest[h][j],
            )
          }
        }

        invariant every j in 0..16 {
          has_bit(forward, j)
            == (j < k and angle_left(first_angle +% offsets[16 * half + j], round) >= 0)
        }

        angle = angles[half][k]
        forward |= if angle >= edge { u16(1) << k } else { 0 }
        angles[half][k] = if angle >= edge { angle - gained } else { angle }
        least[half][k] = min(least[half][k], u32.wrap(angle) -% u32.wrap(edge))
        greatest[half][k] = max(greatest[half][k], u32.wrap(angle) -% u32.wrap(edge))
      }

      directions.store_le16(4 * round + 2 * half, forward)
    }
  }

  var behind = u32.max_value(), ahead = u32(0)
  for k in 0..16 {
    behind = min(behind, min(least[0][k], least[1][k]))
    ahead = max(ahead, max(greatest[0][k], greatest[1][k]))
  }

  proof choices_hold(first_angle, offsets, quarters, directions, behind, ahead)
  Choices { quarters, from: first_angle -% behind, width: behind -% ahead }
}
