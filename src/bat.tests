import ./detector { Detector }
import ./signal { Audio }
import ./trace { Trace, columns_of }

fn beats_of(species: Species, seed: Int, seconds: Int) -> List<Beat> {
  var bat = Bat(species, random.new(seed)), time = 0
  var beats: List<Beat> = [bat.beat]
  while time < seconds * meadow_rate {
    beat = bat.flight.next_beat()
    beats.push(beat)
    time += beat.period
  }

  beats
}

fn is_near(value: Int, expected: Int, percent: Int) -> Bool {
  (value - expected).abs() * 100 <= expected * percent + 100
}

test "a searching bat calls as the table says" (species: Species, seed: u16) {
  first = beats_of(species, seed, 1)[0].call
  expect is_near(first.from, species.from * 1000, 1) and is_near(first.to, species.to * 1000, 1)
  expect first.length == species.length * 384 and first.curve == species.curve
}

test "each rhythm has its pattern" (seed: u16) {
  for (species, periods) in [
    (Species.pip, [110, 110, 110]),
    (Species.stitcher, [70, 280, 70]),
    (Species.sprite, [70, 70, 300]),
    (Species.seesaw, [190, 190, 190]),
  ] {
    beats = beats_of(species, seed, 1)
    for i, period in periods { expect is_near(beats[i].period, period * 384, 5) }
  }

  seesaw = beats_of(:seesaw, seed, 1).map(beat => beat.call.to)
  expect seesaw[1] == seesaw[0] + 5000 and seesaw[2] == seesaw[0]
}

test "every bat buzzes several times a minute, faster and faster" (species: Species, seed: u16) {
  beats = beats_of(species, seed, 60)
  buzzes = beats
    .chunks_by(beat => beat.period < 45 * 384)
    .list()
    .filter(run => run.size == buzz_calls - 1 and run[0].period < 45 * 384)
  expect 4 <= buzzes.size <= 11
  for buzz in buzzes {
    expect buzz.map(beat => -beat.period).is_sorted()
    expect buzz[buzz.size - 1].period == 6 * 384
  }
}

test "a bat comes near and goes far" (species: Species, seed: u16) {
  loudness = beats_of(species, seed, 30).map(beat => beat.call.loudness)
  expect loudness.any(level => level > 8000) and loudness.any(level => level < 2500)
}

test "a bat sings the same in pieces of any size" {
  species = each(Species.pip, Species.whistler)
  var whole: List<Voice> = List.filled(200_000, 0)
  var pieces: List<Voice> = List.filled(200_000, 1)
  var first = Bat(species, random.new(1)), second = Bat(species, random.new(1))
  first.sing(edit whole)
  size = each(1, 1000, 77_777)
  for at in 0..pieces.size by size { second.sing(edit pieces[at..min(at + size, pieces.size)]) }
  expect pieces == whole and whole.any(sample => sample != 0)
}

test "a bat that skips ten seconds, with a buzz in them, is where one that sang them is" {
  species = each(Species.all)
  var singer = Bat(species, random.new(2)), skipper = Bat(species, random.new(2))
  var voice: List<Voice> = List.filled(meadow_rate + 7, 0)
  for _ in 0..10 {
    singer.sing(edit voice)
    skipper.skip(voice.size)
    expect (skipper.beat, skipper.elapsed, skipper.phase)
      == (singer.beat, singer.elapsed, singer.phase)
  }
}

test "even from the far end of the meadow, a bat leaves a mark that noise can't" {
  species = each(Species.all)
  bat = Bat(species, random.new(1))
  faint = Call { ..bat.beat.call, loudness: faintest }
  var voice: List<Voice> = List.filled(meadow_rate / 4, 0), phase: Phase = 0
  faint.sing(0, edit phase, edit voice[..faint.length])

  var detector = Detector((species.to - 4) * 1000), audio = List<Audio>()
  detector.feed(voice.map(sample => i16(sample)), edit audio)
  detector.finish(edit audio)
  var trace = Trace(20_000, 0), text = ""
  trace.feed(columns_of(audio), edit text)
  trace.finish(edit text)
  expect text.lines()[..11].any(row => row.contains(":") or row.contains("+"))
}

test "a bat that's 3 kHz outside the band leaves no mark, even overhead or in a buzz" {
  set_time_limit(120s)
  species = each(Species.all)
  var bat = Bat(species, random.new(1)), voice: List<Voice> = List.filled(2 * meadow_rate, 0)
  (bat.flight.place_in_lap, bat.flight.until_buzz) = (bat.flight.lap - 200_000, 100_000)
  bat.sing(edit voice)
  expect bat.flight.until_buzz > 0  // It has buzzed, and is waiting for its next insect.

  // A buzz sinks by about 2 kHz, and a seesaw's second call is 5 kHz higher.
  lowest = min(species.from, species.to) - 2
  highest = max(species.from, species.to) + if species is :seesaw { 5 } else { 0 }
  for kilohertz in [lowest - 3 - 11, highest + 3 - 1] {
    dial = detector.Dial.of(1000 * kilohertz) else continue
    var listener = Detector(dial), audio = List<Audio>()
    listener.feed(voice.map(sample => i16(sample)), edit audio)

    // The first column is left out, since a call that's joined in the middle starts with a click.
    for column in columns_of(audio)[1..] { expect column.all(mark => mark == ' ') }
  }
}

test "no bat is silent for as long as half a second" (species: Species, seed: u16) {
  expect beats_of(species, seed, 60).all(beat => beat.period < meadow_rate / 2)
}
