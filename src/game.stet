// The rules of one night's game: the light that's left, the guesses and the score.
must only panic explicitly

import ./meadow { hunter_count }
import ./species { Species }
import ./trace

pub const dusk_seconds = 60
pub const turn_seconds = trace.strip_seconds
pub const misses_allowed = 3

pub const hunter_points = 100
pub const miss_penalty = 25
pub const second_points = 2

pub type Verdict = right | wrong | repeated

pub type Elapsed = Int where 0 <= it <= dusk_seconds

pub type Game {
  pub readonly hunters: List<Species>,
  pub readonly found: List<Species> = [],
  pub readonly missed: List<Species> = [],
  pub readonly elapsed: Elapsed = 0,
}
  // Only a bat that's out earns points, and only one that isn't costs any.
  claim every bat in @found { @hunters.has(bat) }
  claim every bat in @missed { not @hunters.has(bat) }

  // No bat is counted twice.
  claim every bat in @found { @found.count(other => other == bat) == 1 }
  claim every bat in @missed { @missed.count(other => other == bat) == 1 }

  claim @found.size <= hunter_count and @missed.size <= misses_allowed

pub fn Game.new(hunters: [Species]) -> Game { Game { hunters: copy hunters } }

pub fn Game.is_won(self) -> Bool { @found.size == hunter_count }

pub fn Game.is_over(self) -> Bool { @is_won() or @missed.size == misses_allowed }

pub fn Game.seconds_left(self) -> Size { dusk_seconds - @elapsed }

// Uses up one turn's light, and returns the second at which it starts, or none if it's dark.
pub fn Game.take_turn(edit self) -> Elapsed? {
  if @seconds_left() < turn_seconds { return none }
  @elapsed += turn_seconds
  @elapsed - turn_seconds
}

pub fn Game.guess(edit self, bat: Species) -> Verdict {
  require not @is_over()

  spec is_new = not (old @found).has(bat) and not (old @missed).has(bat)
  claim (result == :right) == (is_new and @hunters.has(bat))
  claim (result == :wrong) == (is_new and not @hunters.has(bat))
  claim @found == if result == :right { old @found + [bat] } else { old @found }
  claim @missed == if result == :wrong { old @missed + [bat] } else { old @missed }
  claim @hunters == old @hunters and @elapsed == old @elapsed

  if @found.has(bat) or @missed.has(bat) { return :repeated }
  if @hunters.has(bat) {
    @found.push(bat)
    :right
  } else {
    @missed.push(bat)
    :wrong
  }
}

pub fn Game.score(self) -> Int {
  bonus = if @is_won() { second_points * @seconds_left() } else { 0 }
  hunter_points * @found.size - miss_penalty * @missed.size + bonus
}
