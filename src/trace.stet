// The trace is a spectrogram of the audio, in text. It's drawn in strips of two seconds, with a row
// for each kHz of the band, and the darker a mark is, the louder the sound.
must only panic explicitly

import math { tau }
import ./design
import ./detector { Dial }
import ./products { add, fits, zeros }
import ./signal { Within, audio_rate }

pub const strip_seconds = 2

const rows = 11  // Row r is for the pitch r + 1 kHz.
pub const columns_a_second = 32
const columns = strip_seconds * columns_a_second
pub const column_size = audio_rate / columns_a_second

// A column shows the loudest of many short frames, so that it can't miss a brief call.
const frame_size = 48
const frame_hop = 25

// Each mark is about 10 dB above the one before. The noise just reaches the first.
table mark_for(height: Int) -> u8 {
  0..=45      => ' '
  46..=109    => '.'
  110..=349   => ':'
  350..=1099  => '+'
  1100..=2999 => '*'
  else        => '#'
}

// These pick one row's pitch out of a frame, and are scaled to give a tone's height times 2^16.
const largest_weight = 5461
type Probe = [Within<largest_weight>; frame_size]
const cosine_probes: [Probe; rows] = design.tabulate(row => probe(row, 0.0))
const sine_probes: [Probe; rows] = design.tabulate(row => probe(row, 0.25))

// The same weights for vectors, which have a lane for each row, and take two samples at a time.
type Weights = [[Within<largest_weight>; 32]; frame_size / 2]
const cosine_weights: Weights = design.tabulate(pair => weights_of(cosine_probes, pair))
const sine_weights: Weights = design.tabulate(pair => weights_of(sine_probes, pair))

fn weights_of(probes: [Probe; rows], pair: Size) -> [Within<largest_weight>; 32] {
  require pair < frame_size / 2

  var weights: [Within<largest_weight>; 32] = [0; 32]
  for k in 0..2 * rows { weights[k] = probes[k / 2][2 * pair + k % 2] }
  weights
}

fn probe(row: Int, lag: F64) -> Probe {
  design.tabulate(n => {
    hann = 1.0 - (tau * F64(n) / F64(frame_size)).cos()
    wave = (tau * ((F64(row) + 1.0) * 1000.0 * F64(n) / F64(audio_rate) - lag)).cos()
    weight = design.fixed_point(2.0 * hann * wave / F64(frame_size), 16)
    Within<largest_weight>.of(weight) else panic("no weight is over a twelfth")
  })
}

pub type Column = [u8; rows]

pub type Trace {
  dial: Dial,
  second: Size,              // When this strip starts.
  marks: List<Column> = [],  // The strip's columns so far.
}

pub fn Trace.new(dial: Dial, start_second: Size) -> Trace { Trace { dial, second: start_second } }

// Takes the next columns, and appends each strip that they complete to `text`.
pub fn Trace.feed(edit self, more: [Column], edit text: Text) {
  for column in more {
    @marks.push(column)
    if @marks.size == columns { @draw(edit text) }
  }
}

// Appends the last strip, if it's a short one.
pub fn Trace.finish(edit self, edit text: Text) {
  if not @marks.is_empty() { @draw(edit text) }
}

// A column's first frame reaches back into the column before, by this many samples.
pub const lead_in = frame_size - frame_hop
const column_span = lead_in + column_size

// Returns the whole columns in some audio, which begins with their lead-in.
pub fn columns_of(audio: [i16]) -> List<Column> {
  var found = List<Column>()
  for at in 0..audio.size - (column_span - 1) by column_size {
    found.push(column_of(audio[at..at + column_span]))
  }

  found
}

// With no sample above this, a frame's sums fit in 32 bits. It takes two bats at once to get there.
const moderate = 8191

simd fn column_of(audio: [i16]) -> Column {
  require audio.size == column_span

  // The clamped samples are only used if the clamp changed none of them.
  claim before moderate_powers(used) {
    every n in 0..column_span { used[n] == audio[n] }
  }

  var samples: [Within<moderate>; column_span] = [0; column_span], changed: i16 = 0
  for n in 0..column_span {
    samples[n] = audio[n].clamp(-moderate, moderate)
    changed |= samples[n] ^ audio[n]
  }

  powers = if changed == 0 { moderate_powers(samples) } else { any_powers(audio) }
  var column = [u8(' '); rows]
  for row in 0..rows { column[row] = mark_for(powers[row].isqrt()) }
  column
}

// The square of each row's height, in the frame where that's greatest.
type Powers = [Size; rows]

simd fn any_powers(audio: [i16]) -> Powers {
  require audio.size == column_span

  var powers: Powers = [0; rows]
  for row in 0..rows {
    for frame in 0..column_size / frame_hop {
      var x = 0, y = 0
      for n in 0..frame_size {
        x += Int(audio[frame * frame_hop + n]) * cosine_probes[row][n]
        y += Int(audio[frame * frame_hop + n]) * sine_probes[row][n]
      }

      powers[row] = max(powers[row], (x >> 16) * (x >> 16) + (y >> 16) * (y >> 16))
    }
  }

  powers
}

simd fn moderate_powers(audio: [Within<moderate>; column_span]) -> Powers {
  var strongest = [u32(0); 16]
  for start in 0..column_size by 3 * frame_hop {
    powers = powers_of_three(audio[start..start + 2 * frame_hop + frame_size])
    for k in 0..16 { strongest[k] = max(strongest[k], powers[k]) }
  }

  var powers: Powers = [0; rows]
  for row in 0..rows { powers[row] = strongest[row] }
  powers
}

// Works on three frames side by side.
simd fn powers_of_three(audio: [Within<moderate>]) -> [u32; 16] {
  require audio.size == 2 * frame_hop + frame_size

  var x0 = zeros, y0 = zeros, x1 = zeros, y1 = zeros, x2 = zeros, y2 = zeros
  for pair in 0..frame_size / 2 {
    size = largest_term * pair
    first = pair_at(audio, 2 * pair)
    second = pair_at(audio, 2 * pair + frame_hop)
    third = pair_at(audio, 2 * pair + 2 * frame_hop)
    add(edit x0, size, cosine_weights[pair], first)
    add(edit y0, size, sine_weights[pair], first)
    add(edit x1, size, cosine_weights[pair], second)
    add(edit y1, size, sine_weights[pair], second)
    add(edit x2, size, cosine_weights[pair], third)
    add(edit y2, size, sine_weights[pair], third)
  }

  var powers = [u32(0); 16]
  for k in 0..16 {
    powers[k] = max(power(x0[k], y0[k]), max(power(x1[k], y1[k]), power(x2[k], y2[k])))
  }

  powers
}

const largest_term = 2 * moderate * largest_weight

inline fn pair_at(audio: [Within<moderate>], at: Size) -> [Within<moderate>; 2] {
  [audio[at], audio[at + 1]]
}

inline fn power(x: i32, y: i32) -> u32 {
  (x >> 16).abs() * (x >> 16).abs() + (y >> 16).abs() * (y >> 16).abs()
}

// Each row is labeled with the frequency in the meadow, and not the pitch that's heard.
fn Trace.draw(edit self, edit text: Text) {
  for row in reverse 0..rows {
    text.add("{kilohertz(@dial + 1000 * (row + 1)).pad_start(7)} |")
    for column in @marks { text.push_char(Char(column[row])) }
    text.add("|\n")
  }

  var axis = ""
  for _ in 0..@marks.size by columns_a_second {
    axis.add("- {@second} s ".pad_end(columns_a_second, '-'))
    @second += 1
  }

  text.add("    kHz +{axis.first_bytes(@marks.size)}+\n")
  @marks.clear()
}

// Writes a frequency in kHz, with no more decimals than it needs.
pub fn kilohertz(hertz: Size) -> Text {
  decimals = (hertz % 1000).zero_pad(3)
  if hertz % 1000 == 0 { "{hertz / 1000}" } else { "{hertz / 1000}.{decimals.trim_end_chars("0")}" }
}
