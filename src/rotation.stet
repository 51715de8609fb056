// The CORDIC's rotation of one point, in numbers that have no limit. Only claims use this, to say
// what the mixer's vectors have to give, whether they work in 16 bits or in 32.
import ./oscillator { Quarters, angle_left, goes_forward, nearest_quarter, rounds, steers }
import ./signal { Phase }

pub spec data Point { x: Int, y: Int }

pub spec fn point(x: Int, y: Int) -> Point { Point { x, y } }

pub spec fn silence(size: Int) -> [Point] { range_list(0, size).map(_ => point(0, 0)) }

pub spec fn Point.after_quarters(self, count: Int) -> Point {
  match count {
    0 => self
    1 => point(-@y, @x)
    2 => point(-@x, -@y)
    else => point(@y, -@x)
  }
}

pub spec fn Point.after_round(self, round: Int, is_forward: Bool) -> Point {
  require 0 <= round < rounds

  (dx, dy) = (@y >> (round + 1), @x >> (round + 1))
  if is_forward { point(@x - dx, @y + dy) } else { point(@x + dx, @y - dy) }
}

// Where it is after `done` rounds of turning through this angle.
pub spec fn Point.rotated(self, angle: Phase, done: Int) -> Point {
  require 0 <= done <= rounds

  if done == 0 { return @after_quarters(nearest_quarter(angle)) }
  @rotated(angle, done - 1).after_round(done - 1, angle_left(angle, done - 1) >= 0)
}

// Where it is after `done` rounds of a group's choices for its sample k.
pub spec fn Point.steered(self, quarters: Quarters, directions: [u8], k: Int, done: Int) -> Point {
  require 0 <= done <= rounds

  if done == 0 { return @after_quarters(quarters.count(k)) }
  @steered(quarters, directions, k, done - 1)
    .after_round(done - 1, goes_forward(directions, done - 1, k))
}

pub proof fn steering_rotates(
  from: Point,
  quarters: Quarters,
  directions: [u8],
  k: Int,
  angle: Phase,
) {
  require steers(quarters, directions, k, angle)
  claim from.steered(quarters, directions, k, rounds) == from.rotated(angle, rounds)

  prove every done in 0..rounds + 1 {
    from.steered(quarters, directions, k, done) == from.rotated(angle, done)
  }
}

pub proof fn origin_stays(angle: Phase) {
  claim every done in 0..rounds + 1 { point(0, 0).rotated(angle, done) == point(0, 0) }
}
