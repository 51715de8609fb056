// Why the oscillator's choices, fresh or kept, are those for each sample's own angle.
part of oscillator

// Whether `least` and `greatest` take in each comparison that's made of an angle, up to round
// `done`.
spec fn has_room(angle: Phase, done: Int, least: Phase, greatest: Phase) -> Bool {
  require 0 <= done <= rounds

  least <= (angle + eighth_turn) % quarter_turn <= greatest - 3 * quarter_turn
    and every round in 0..done {
      if angle_left(angle, round) >= 0 {
        least <= angle_left(angle, round)
      } else {
        angle_left(angle, round) + (1 << 32) <= greatest
      }
    }
}

// What a lane of `choose` holds after `done` rounds.
spec fn is_after(angle: Phase, done: Int, reached: Int, least: Phase, greatest: Phase) -> Bool {
  require 0 <= done <= rounds

  has_room(angle, done, least, greatest)
    and (done == rounds or reached == thresholds[done] + angle_left(angle, done))
}

proof fn lane_starts(angle: Phase, centered: Phase) {
  require centered == angle +% eighth_turn
  claim is_after(
    angle,
    0,
    centered % quarter_turn,
    centered % quarter_turn,
    centered | (3 * quarter_turn),
  )
}

// Whether the choices are right for a group that starts anywhere in their range.
spec fn Choices.hold(self, offsets: [Phase; group_size], directions: [u8]) -> Bool {
  opaque
  every angle: Phase {
    if (angle -% @from) % quarter_turn < @width {
      every k in 0..group_size {
        steers(@quarters.plus((angle -% @from) / quarter_turn), directions, k, angle +% offsets[k])
      }
    }
  }
}

// A drift that's too small to change any comparison is just carried through the rounds.
proof fn drift_is_carried(angle: Phase, other: Phase, least: Phase, greatest: Phase, done: Int) {
  spec drift = angle_left(other, 0) - angle_left(angle, 0)

  require 0 <= done <= rounds and has_room(angle, rounds, least, greatest)
  require -least <= drift < (1 << 32) - greatest

  claim angle_left(other, done) == angle_left(angle, done) + drift

  if done > 0 { drift_is_carried(angle, other, least, greatest, done - 1) }
}

proof fn same_choices(angle: Phase, other: Phase, behind: Phase, ahead: Phase, along: Phase) {
  require has_room(angle, rounds, behind, ahead)
  require other == angle -% behind +% along and along % quarter_turn < behind -% ahead
  claim nearest_quarter(other) == (nearest_quarter(angle) + along / quarter_turn) % 4
  claim every round in 0..rounds {
    (angle_left(other, round) >= 0) == (angle_left(angle, round) >= 0)
  } by {
    drift_is_carried(angle, other, behind, ahead, round)
  }
}

proof fn choices_hold(
  first: Phase,
  offsets: [Phase; group_size],
  quarters: Quarters,
  directions: [u8],
  behind: Phase,
  ahead: Phase,
) {
  require every k in 0..group_size { steers(quarters, directions, k, first +% offsets[k]) }
  require every k in 0..group_size { has_room(first +% offsets[k], rounds, behind, ahead) }

  spec from = first -% behind
  claim Choices { quarters, from, width: behind -% ahead }.hold(offsets, directions)
  claim (first -% from) % quarter_turn < behind -% ahead

  prove every angle: Phase {
    if (angle -% from) % quarter_turn < behind -% ahead {
      every k in 0..group_size {
        steers(quarters.plus((angle -% from) / quarter_turn), directions, k, angle +% offsets[k])
      }
    }
  } by {
    prove every k in 0..group_size {
      steers(quarters.plus((angle -% from) / quarter_turn), directions, k, angle +% offsets[k])
    } by {
      same_choices(first +% offsets[k], angle +% offsets[k], behind, ahead, angle -% from)
    }
  }
}

proof fn use_kept(
  kept: Choices,
  offsets: [Phase; group_size],
  directions: [u8],
  frequency: Hertz,
  angle: Phase,
) {
  require every k in 0..group_size { offsets[k] == angle_at(frequency, k) }
  require kept.hold(offsets, directions) and (angle -% kept.from) % quarter_turn < kept.width
  claim steers_group(
    kept.quarters.plus((angle -% kept.from) / quarter_turn),
    directions,
    frequency,
    angle,
  )
}

pub proof fn angles_add(frequency: Hertz, first: Int, second: Int) {
  claim angle_at(frequency, first) +% angle_at(frequency, second)
    == angle_at(frequency, first + second)
}

// The choices add up to the angle, to within 0.000016 of a radian.
pub proof fn choices_add_up(angle: Phase) {
  // The quarter turns leave just what the rounds start with, and those leave next to nothing.
  claim (nearest_quarter(angle) * (1 << 30) + angle_left(angle, 0)).floor_mod(1 << 32) == angle
  claim angle_left(angle, rounds).abs() <= 10_431
}
