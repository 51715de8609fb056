// One hunting bat. It flies to and fro, calling in its own rhythm, and every few seconds it closes
// on an insect with a feeding buzz.
must only panic explicitly

part proofs/bat

import random
import ./call { Call, Loudness, Voice }
import ./signal { Hertz, Phase, meadow_rate }
import ./species { Species }

const millisecond = meadow_rate / 1000  // Times in this file are in samples.

const faintest = 2000  // The loudness at the far end of the meadow.
const seesaw_rise = 5000
const period_in_group = 70 * millisecond
const buzz_calls = 36
const swallowing = 250 * millisecond

type Span = Int where 0 <= it <= 10 * meadow_rate
type BuzzCall = Int where 0 <= it < buzz_calls

// Each case holds the number of the next call, in its group or in the buzz.
type Activity = searching(u8) | buzzing(BuzzCall)

// A call, and the time from its start to the next one's.
data Beat { call: Call, period: Span } where call.length <= period

// Decides what the bat calls, and when.
type Flight {
  species: Species,
  rng: random.Rng,
  tuning: Tuning,
  lap: Lap,
  place_in_lap: Span,
  until_buzz: Span,
  activity: Activity = :searching(0),
}

type Tuning = Int where 990 <= it <= 1010  // Each bat's voice is a little off, in thousandths.
type Lap = Int where 5 * meadow_rate <= it <= 9 * meadow_rate  // The time to fly away and back.

pub type Bat {
  flight: Flight,
  beat: Beat,
  elapsed: Span,
  phase: Phase = 0,
  skipped: (Call, Phase)? = none,  // The last whole call that was skipped, and how far it turns.
}
  claim if @skipped is some((known, turn)) { turn == known.phase_after(0, 0, known.length) }
  claim is_typical(@beat, @flight.species)

pub spec fn Bat.species(self) -> Species { @flight.species }

// Whether a listener could go by the field guide. The call has the species' shape, and is no more
// than 3 kHz below its frequencies, as in a buzz, or 1 kHz above them, apart from a seesaw's rise.
// It's loud enough to show over the noise, and the next comes within half a second.
spec fn is_typical(beat: Beat, species: Species) -> Bool {
  above = if species is :seesaw { 6000 } else { 1000 }
  beat.call.curve == species.curve
    and -3000 <= beat.call.from - 1000 * species.from <= above
    and -3000 <= beat.call.to - 1000 * species.to <= above
    and 3 * millisecond <= beat.call.length <= species.length * millisecond
    and beat.call.loudness >= 2000
    and beat.period < 500 * millisecond
}

// A bat that goes one sample at a time, and so has no chunks. Only claims use this.
pub spec type Singer { flight: Flight, beat: Beat, elapsed: Int, phase: Phase }

pub spec fn Bat.singer(self) -> Singer {
  Singer { flight: @flight, beat: @beat, elapsed: @elapsed, phase: @phase }
}

pub spec fn Singer.species(self) -> Species { @flight.species }

pub spec fn Singer.after(self, count: Int) -> Singer {
  claim result.species() == @species()

  if count <= 0 { return self }
  last = @after(count - 1).ready()
  Singer {
    ..last,
    elapsed: last.elapsed + 1,
    phase: last.phase +% last.beat.call.step(last.elapsed),
  }
}

// The sample that it will sing after n others.
pub spec fn Singer.sample(self, n: Int) -> Voice {
  opaque
  then = @after(n).ready()
  then.beat.call.sample(then.elapsed, then.phase)
}

// Starts the next beat, if it's due.
spec fn Singer.ready(self) -> Singer {
  if @elapsed >= @beat.period and beat_after(@flight) is some((beat, flight)) {
    return Singer { flight, beat, elapsed: 0, phase: @phase }
  }

  self
}

// This is never none. It's optional so that a proof needn't show that a random draw ends.
fn beat_after(take flight: Flight) -> (Beat, Flight)? {
  beat = flight.next_beat()
  (beat, flight)
}

pub fn Bat.new(species: Species, take rng: random.Rng) -> Bat {
  claim result.species() == species

  tuning = rng.between(990, 1010)
  lap = rng.between(5 * meadow_rate, 9 * meadow_rate)
  place_in_lap = rng.below(lap)
  until_buzz = rng.between(meadow_rate, 8 * meadow_rate)
  var flight = Flight { species, rng, tuning, lap, place_in_lap, until_buzz }
  beat = flight.next_beat()

  // It's already calling when the listener arrives, so the bats don't all start together.
  elapsed = flight.rng.between(0, beat.period)
  Bat { flight, beat, elapsed }
}

// If the bat is silent for its next `count` samples, moves on past them and returns true.
pub fn Bat.rest(edit self, count: Size) -> Bool {
  spec singer = (old self).singer()
  claim @singer() == if result { singer.after(count) } else { singer }
  claim if result {
    every n in 0..count { singer.sample(n) == 0 }
  }

  if @elapsed < @beat.call.length or @beat.period - @elapsed < count { return false }
  proof {
    if count > 0 { within_a_beat(singer, 0, count) }
  }

  @elapsed += count
  true
}

// Fills `voice` with the bat's next samples.
pub fn Bat.sing(edit self, edit voice: [Voice]) {
  spec singer = (old self).singer()
  claim every n in 0..voice.size { voice[n] == singer.sample(n) }
  claim @singer() == singer.after(voice.size)

  var at: Size = 0
  while at < voice.size {
    invariant at <= voice.size and @singer() == singer.after(at)
    invariant every n in 0..at { voice[n] == singer.sample(n) }

    @get_ready()
    is_calling = @elapsed < @beat.call.length
    until = if is_calling { @beat.call.length } else { @beat.period }
    count = min(until - @elapsed, voice.size - at)
    proof within_a_beat(singer, at, count)
    if is_calling {
      @beat.call.sing(@elapsed, edit @phase, edit voice[at..at + count])
    } else {
      voice[at..at + count].fill(0)
    }

    @elapsed += count
    at += count
  }
}

// Moves on past the next `count` samples, just as singing them would, but in far less time.
pub fn Bat.skip(edit self, count: Size) {
  spec singer = (old self).singer()
  claim @singer() == singer.after(count)

  var left = count
  while left > 0 {
    invariant left <= count and @singer() == singer.after(count - left)

    @get_ready()
    passed = min(@beat.period - @elapsed, left)
    proof within_a_beat(singer, count - left, passed)
    length = @beat.call.length
    if @elapsed == 0 and passed >= length {
      @phase = @phase +% @whole_turn()
    } else if @elapsed < length {
      @phase = @phase +% @beat.call.turn(@elapsed, min(passed, length - @elapsed))
    }

    @elapsed += passed
    left -= passed
  }
}

inline fn Bat.get_ready(edit self) {
  claim @singer() == (old self).singer().ready()

  if @elapsed >= @beat.period {
    @beat = @flight.next_beat()
    @elapsed = 0
  }
}

// A bat's calls mostly differ only in their loudness, which has no bearing on the phase.
fn Bat.whole_turn(edit self) -> Phase {
  claim @beat == old @beat and @elapsed == old @elapsed
  claim @singer() == (old self).singer()
  claim result == @beat.call.phase_after(0, 0, @beat.call.length)

  // This is why a silent copy of the call can stand in for it.
  proof call.loudness_moves_no_phase(@beat.call)
  shape = Call { ..@beat.call, loudness: 0 }
  if @skipped is some((known, turn)) and known == shape { return turn }
  turn = shape.turn(0, shape.length)
  @skipped = (shape, turn)
  turn
}

fn Flight.next_beat(edit self) -> Beat {
  claim @species == old @species and is_typical(result, @species)

  beat = match @activity {
    :searching(number) => @search(number)
    :buzzing(number) => @buzz(number)
  }

  @place_in_lap = (@place_in_lap + beat.period) % @lap
  @until_buzz = max(@until_buzz - beat.period, 0)
  beat
}

fn Flight.search(edit self, number: u8) -> Beat {
  rhythm = @species.rhythm
  is_last = Int(number) + 1 >= rhythm.calls_in_group
  @activity = if not is_last {
    :searching(number + 1)
  } else if @until_buzz == 0 {
    :buzzing(0)
  } else {
    :searching(0)
  }

  rise = if rhythm is :seesaw and is_last { seesaw_rise } else { 0 }
  usual = if is_last or rhythm is :seesaw { @species.period * millisecond } else { period_in_group }
  period = usual * @rng.between(95, 105) / 100
  Beat { call: @call(rise, @species.length * millisecond), period }
}

// The calls get shorter, faster and a little lower, from about 25 a second to 170.
fn Flight.buzz(edit self, number: BuzzCall) -> Beat {
  left = buzz_calls - 1 - number
  if left > 0 {
    @activity = :buzzing(number + 1)
  } else {
    @activity = :searching(0)
    @until_buzz = @rng.between(5 * meadow_rate, 9 * meadow_rate)
  }

  period =
    6 * millisecond + 34 * millisecond * left * left * left / (buzz_calls * buzz_calls * buzz_calls)
  call = @call(-60 * number, min(@species.length * millisecond, period / 2))
  Beat { call, period: if left > 0 { period } else { swallowing } }
}

fn Flight.call(self, shift: Int, length: call.Length) -> Call {
  require -seesaw_rise <= shift <= seesaw_rise
  claim result.length == length

  from: Hertz = @species.from * @tuning + shift
  to: Hertz = @species.to * @tuning + shift
  Call { from, to, curve: @species.curve, length, loudness: @loudness() }
}

// The bat is overhead at the start of a lap, and farthest away in the middle.
fn Flight.loudness(self) -> Loudness {
  nearness = (2000 * (@place_in_lap % @lap) / @lap - 1000).abs()
  faintest + (call.loudest - faintest) * nearness * nearness / 1_000_000
}
