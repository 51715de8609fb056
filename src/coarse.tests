import random
import ./blocks
import ./exact

fn check(real: [Int], imaginary: [Int]) {
  expect blocks.thin(real, imaginary) == (exact.thin(real[1..]), exact.thin(imaginary[1..]))
}

test "noise with loud bursts gives exactly the slow version's samples" (seed: u32) {
  var rng = random.new(seed)
  real = blocks.bursts(edit rng, 5 * block_size, 32_767, 1 << 23)
  check(real, blocks.bursts(edit rng, real.size, 32_767, 1 << 23))
}

test "so does one loud sample, wherever it is in a group or a block" {
  for at in 700..1300 by 7 {
    var real = List.filled(3 * block_size, 0)
    real[at] = 5_000_000
    check(real, List.filled(real.size, -3))
  }
}

test "so does the input that pushes every tap the same way" {
  (up, down) = each((32_767, -32_768), (1 << 23, -(1 << 23)))
  signs = List.filled_by(block_size, n => tap_at(n % 96) > 0)
  check(
    signs.map(is_up => if is_up { up } else { down }),
    signs.map(is_up => if is_up { down } else { up }),
  )
}
