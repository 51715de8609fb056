// Why each group of a block is turned as it should be, whether it's quiet or loud.
part of mixer

type BlockQuarters = [Quarters; groups]
type BlockDirections = [u8; groups * directions_size]

// Where a block's choices take its sample n.
spec fn steered_at(
  in_phase: [i16],
  quadrature: [Input; block_size],
  quarters: BlockQuarters,
  directions: BlockDirections,
  n: Int,
) -> Point {
  require in_phase.size == block_size and 0 <= n < block_size

  group = n / group_size
  pair_at(in_phase, quadrature, n)
    .steered(quarters[group], directions_of(directions, group), n % group_size, rounds)
}

spec fn holds_group(
  points: Points,
  in_phase: [i16],
  quadrature: [Input; block_size],
  group: Int,
) -> Bool {
  require in_phase.size == block_size and 0 <= group < groups

  every k in 0..group_size {
    points.at(k) == pair_at(in_phase, quadrature, group * group_size + k)
  }
}

proof fn quiet_group_is_steered(
  turned: quiet.Finished,
  points: Points,
  in_phase: [i16],
  quadrature: [Input; block_size],
  quarters: BlockQuarters,
  directions: BlockDirections,
  group: Int,
) {
  require in_phase.size == block_size and 0 <= group < groups
  require holds_group(points, in_phase, quadrature, group)
  require quiet.has_followed(turned, points, quarters[group], directions_of(directions, group))
  claim every n in 0..block_size {
    if n / group_size == group {
      point(turned.x[n % group_size], turned.y[n % group_size])
        == steered_at(in_phase, quadrature, quarters, directions, n)
    }
  }
}

proof fn sample_is_rotated(
  in_phase: [i16],
  quadrature: [Input; block_size],
  quarters: BlockQuarters,
  directions: BlockDirections,
  frequency: Hertz,
  angle: Phase,
  n: Int,
) {
  require in_phase.size == block_size and 0 <= n < block_size

  spec group = n / group_size

  require oscillator.steers_group(
    quarters[group],
    directions_of(directions, group),
    frequency,
    angle +% angle_at(frequency, group * group_size),
  )

  spec from = pair_at(in_phase, quadrature, n)
  spec own_angle = angle +% angle_at(frequency, n)
  claim steered_at(in_phase, quadrature, quarters, directions, n) == from.rotated(own_angle, rounds)

  rotation.steering_rotates(
    from,
    quarters[group],
    directions_of(directions, group),
    n % group_size,
    own_angle,
  )
}

proof fn lowest_bit_is_taken(mask: u32) {
  claim mask == 0 or has_bit(mask, mask.trailing_zeros())
  claim every k in 0..32 {
    has_bit(mask & (mask -% 1), k) == (has_bit(mask, k) and k != mask.trailing_zeros())
  }
}

proof fn bit_is_added(mask: u32, at: Int, is_added: Bool) {
  require 0 <= at < 32
  claim every k in 0..32 {
    has_bit(mask | (u32(is_added) << at), k) == (has_bit(mask, k) or (is_added and k == at))
  }
}
