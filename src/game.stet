// The rules of one night's game: the light that's left, the guesses and the score.
must only panic explicitly

import ./meadow { are_three_kinds, hunter_count }
import ./species { Species }
import ./trace

pub const dusk_seconds = 60
pub const turn_seconds = trace.strip_seconds
pub const misses_allowed = 3

pub const hunter_points = 100
pub const miss_penalty = 25
pub const second_points = 2

pub type Verdict = right | wrong | repeated

pub type Elapsed = Int where 0 <= it <= dusk_seconds

pub type Game {
  pub readonly hunters: List<Species>,
  pub readonly found: List<Species> = [],
  pub readonly missed: List<Species> = [],
  pub readonly elapsed: Elapsed = 0,
}
  // Only a bat that's out earns points, and only one that isn't costs any.
  claim every bat in @found { @hunters.has(bat) }
  claim every bat in @missed { not @hunters.has(bat) }

  // No bat is counted twice.
  claim every bat in @found { @found.count(other => other == bat) == 1 }
  claim every bat in @missed { @missed.count(other => other == bat) == 1 }

  claim @found.size <= hunter_count and @missed.size <= misses_allowed
  claim are_three_kinds(@hunters)

  // The third miss ends the night, so nobody wins after it.
  claim @found.size < hunter_count or @missed.size < misses_allowed

pub fn Game.new(hunters: [Species]) -> Game {
  proved require are_three_kinds(hunters)
  claim result.hunters == hunters and result.score() == 0 and result.seconds_left() == 60

  Game { hunters: copy hunters }
}

// How many of the hunters have been named.
pub spec fn Game.named(self) -> Int { @hunters.count(bat => @found.has(bat)) }

pub fn Game.is_won(self) -> Bool {
  claim result == every bat in @hunters { @found.has(bat) }

  @found.size == hunter_count
}

pub fn Game.is_over(self) -> Bool {
  // The player can go on guessing until all three are named, or three names were wrong.
  claim result == (@named() == 3 or @missed.size == 3)

  @is_won() or @missed.size == misses_allowed
}

pub fn Game.seconds_left(self) -> Size { dusk_seconds - @elapsed }

// Uses up one turn's light, and returns the second at which it starts, or none if it's dark.
pub fn Game.take_turn(edit self) -> Elapsed? {
  claim result == if (old self).seconds_left() >= 2 { some(old @elapsed) } else { none }
  claim @elapsed == old @elapsed + if result is none { 0 } else { 2 }
  claim @hunters == old @hunters and @found == old @found and @missed == old @missed

  if @seconds_left() < turn_seconds { return none }
  @elapsed += turn_seconds
  @elapsed - turn_seconds
}

pub fn Game.guess(edit self, bat: Species) -> Verdict {
  require not @is_over()

  spec is_new = not (old @found).has(bat) and not (old @missed).has(bat)
  claim (result == :right) == (is_new and @hunters.has(bat))
  claim (result == :wrong) == (is_new and not @hunters.has(bat))
  claim @found == if result == :right { old @found + [bat] } else { old @found }
  claim @missed == if result == :wrong { old @missed + [bat] } else { old @missed }
  claim @hunters == old @hunters and @elapsed == old @elapsed

  // Naming a bat that's out never costs points, and naming one that isn't never earns any.
  claim if @hunters.has(bat) {
    @score() >= (old self).score()
  } else {
    @score() <= (old self).score()
  }

  if @found.has(bat) or @missed.has(bat) { return :repeated }
  if @hunters.has(bat) {
    @found.push(bat)
    :right
  } else {
    @missed.push(bat)
    :wrong
  }
}

pub fn Game.score(self) -> Int {
  // These are README.md's numbers.
  claim result
    == 100 * @named() - 25 * @missed.size + if @named() == 3 { 2 * (60 - @elapsed) } else { 0 }

  // The worst win beats the best loss.
  claim if @is_won() { 250 <= result <= 420 } else { -75 <= result <= 200 }

  bonus = if @is_won() { second_points * @seconds_left() } else { 0 }
  hunter_points * @found.size - miss_penalty * @missed.size + bonus
}
