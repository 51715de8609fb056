// The bats that may be out. All of them are invented.
import ./call { Curve }

pub type CallKilohertz = Int where 15 <= it <= 100
pub type Milliseconds = Int where 1 <= it <= 500

// How a bat groups its calls while it searches. In a seesaw, every second call is higher.
pub table Rhythm | calls_in_group: Int {
  steady         | 1
  seesaw         | 2
  pairs          | 2
  triplets       | 3
}

// Each call sweeps `from` one frequency `to` another. `period` is the time from the start of one
// call to the next, or from the last of a pair or a triplet to the first of the next.
pub table Species | home: Str | from: CallKilohertz | to: CallKilohertz | curve: Curve
    | length: Milliseconds | period: Milliseconds | rhythm: Rhythm {
  gong     | "Thistle" | 24 | 20 | :straight | 18  | 340 | :steady
  seesaw   | "Hedge"   | 31 | 28 | :hook     | 14  | 190 | :seesaw
  skimmer  | "Barley"  | 68 | 30 | :straight | 5   | 125 | :steady
  pip      | "Clover"  | 62 | 45 | :hook     | 7   | 110 | :steady
  stitcher | "Moth"    | 62 | 46 | :hook     | 7   | 280 | :pairs
  sprite   | "Dew"     | 75 | 58 | :hook     | 6   | 300 | :triplets
  whistler | "Glass"   | 78 | 86 | :straight | 220 | 470 | :steady
  piper    | "Lantern" | 83 | 83 | :straight | 60  | 170 | :steady
}

pub fn Species.title(self) -> Text { "{@home} {@name}" }

// What a listener should look for in the trace.
pub table Species.field_mark(self) -> Str {
  :gong     => "slow, deep knocks, three a second"
  :seesaw   => "low, high, low, high, like a gate in the wind"
  :skimmer  => "quick ticks that cross the whole band"
  :pip      => "quick, even drips, each with a heavy foot"
  :stitcher => "drips like a pip's, but always in twos"
  :sprite   => "high drips, in threes"
  :whistler => "long whistles that climb"
  :piper    => "short, level pipes on one note"
}

// Reads a whole title or either of its words, in any case.
pub fn named(text: Str) -> Species? {
  words = text.words().list().join(" ")
  Species.all.first_where(species => {
    words.equals_no_case_ascii(species.name)
      or words.equals_no_case_ascii(species.home)
      or words.equals_no_case_ascii(species.title())
  })
}

test "every species answers to each of its names" {
  species = each(Species.all)
  expect named(species.name) == species and named(species.home) == species
  expect named(" {species.home.upper_ascii()}   {species.name} ") == species
}

expect named("") is none and named("pi") is none and named("clover piper") is none
