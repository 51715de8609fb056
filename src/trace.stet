// The trace is a spectrogram of the audio, in text. It's drawn in strips of two seconds, with a row
// for each kHz of the band, and the darker a mark is, the louder the sound.
must only panic explicitly

part proofs/trace

import math { tau }
import ./design
import ./detector { Dial }
import ./products { add, fits, zeros }
import ./signal { Audio, Within, audio_rate }

pub const strip_seconds = 2

const rows = 11  // Row r is for the pitch r + 1 kHz.
pub const columns_a_second = 32
const columns = strip_seconds * columns_a_second
pub const column_size = audio_rate / columns_a_second

// A column shows the loudest of many short frames, so that it can't miss a brief call.
const frame_size = 48
const frame_hop = 25

// Each mark is about 10 dB above the one before. The noise just reaches the first.
table mark_for(height: Int) -> u8 {
  0..=45      => ' '
  46..=109    => '.'
  110..=349   => ':'
  350..=1099  => '+'
  1100..=2999 => '*'
  else        => '#'
}

// These pick one row's pitch out of a frame, and are scaled to give a tone's height times 2^16.
const largest_weight = 5461
type Probe = [Within<largest_weight>; frame_size]
const cosine_probes: [Probe; rows] = design.tabulate(row => probe(row, 0.0))
const sine_probes: [Probe; rows] = design.tabulate(row => probe(row, 0.25))

// The same weights for vectors, which have a lane for each row, and take two samples at a time.
type Weights = [[Within<largest_weight>; 32]; frame_size / 2]
const cosine_weights: Weights = design.tabulate(pair => weights_of(cosine_probes, pair))
const sine_weights: Weights = design.tabulate(pair => weights_of(sine_probes, pair))

fn weights_of(probes: [Probe; rows], pair: Size) -> [Within<largest_weight>; 32] {
  require pair < frame_size / 2

  var weights: [Within<largest_weight>; 32] = [0; 32]
  for k in 0..2 * rows { weights[k] = probes[k / 2][2 * pair + k % 2] }
  weights
}

fn probe(row: Int, lag: F64) -> Probe {
  design.tabulate(n => {
    hann = 1.0 - (tau * F64(n) / F64(frame_size)).cos()
    wave = (tau * ((F64(row) + 1.0) * 1000.0 * F64(n) / F64(audio_rate) - lag)).cos()
    weight = design.fixed_point(2.0 * hann * wave / F64(frame_size), 16)
    Within<largest_weight>.of(weight) else panic("no weight is over a twelfth")
  })
}

pub type Column = [u8; rows]

pub type Trace {
  pub readonly dial: Dial,
  start_second: Size,
  strips: Size = 0,                       // How many have been drawn.
  pub readonly marks: List<Column> = [],  // The strip's columns so far.
}
  // However long it runs, it holds less than one strip.
  claim @marks.size < columns

pub fn Trace.new(dial: Dial, start_second: Size) -> Trace { Trace { dial, start_second } }

const last_second = 1 << 58  // No count of strips can reach this.
pub type Second = Int where 0 <= it <= last_second

// When the next strip starts.
pub fn Trace.second(self) -> Second { @start_second + @strips * strip_seconds }

// Takes the next columns, and appends each strip that they complete to `text`.
pub fn Trace.feed(edit self, more: [Column], edit text: Text) {
  // What it gives and what it keeps depend only on the stream, and not on how much came before.
  spec stream = old @marks + more
  spec count = stream.size / columns
  claim text == old text + strips_of(@dial, (old self).second(), stream, count)
  claim @marks == stream[count * columns..]
  claim @second() == (old self).second() + count * strip_seconds and @dial == old @dial

  for at, column in more {
    spec taken = old @marks.size + at
    spec drawn = taken / columns

    // The whole strips so far have been drawn, and the columns after them are waiting.
    invariant text == old text + strips_of(@dial, (old self).second(), stream, drawn)
    invariant @marks == stream[drawn * columns..taken]
    invariant @second() == (old self).second() + drawn * strip_seconds

    second = @second()
    @marks.push(column)
    if @marks.size == columns {
      text.add(strip(@dial, second, @marks))
      @strips += 1
      @marks.clear()
    }
  }
}

// Appends the last strip, if it's a short one.
pub fn Trace.finish(edit self, edit text: Text) {
  claim text
    == if (old @marks).is_empty() {
      old text
    } else {
      old text + strip(@dial, (old self).second(), old @marks)
    }

  if @marks.is_empty() { return }
  text.add(strip(@dial, @second(), @marks))
  @strips += 1
  @marks.clear()
}

// The text of a stream's first `count` strips.
spec fn strips_of(dial: Dial, second: Int, stream: [Column], count: Int) -> [u8] {
  start = second + (count - 1) * strip_seconds
  if not (0 < count <= stream.size / columns and 0 <= start <= last_second) { return [] }
  last = known_strip(dial, start, stream[(count - 1) * columns..count * columns])
  strips_of(dial, second, stream, count - 1) + if last is some(text) { text.bytes } else { [] }
}

// This is never none. It's optional so that a proof needn't show that the text fits in memory.
fn known_strip(dial: Dial, second: Second, marks: [Column]) -> Text? { strip(dial, second, marks) }

// Cutting the columns in two, anywhere, changes neither the text nor the trace that's left. Nothing
// calls this: it's here for its claim.
pub fn cut_changes_nothing(start: Trace, more: [Column], cut: Size) -> Bool {
  require cut <= more.size
  claim result

  var whole = copy start, whole_text = ""
  whole.feed(more, edit whole_text)

  var divided = copy start, first_text = "", second_text = ""
  divided.feed(more[..cut], edit first_text)
  spec count = (divided.marks.size + more.size - cut) / columns
  divided.feed(more[cut..], edit second_text)

  proof resumes(start.dial, start.second(), start.marks + more[..cut], more[cut..], count)
  first_text + second_text == whole_text and divided == whole
}

// A column's first frame reaches back into the column before, by this many samples.
pub const lead_in = frame_size - frame_hop
pub const column_span = lead_in + column_size

// Returns the whole columns in some audio, which begins with their lead-in.
pub fn columns_of(audio: [Audio]) -> List<Column> {
  // Each column depends on its own audio alone, wherever that was cut from.
  claim result.size == max(audio.size - lead_in, 0) / column_size
  claim every n, column in result {
    is_column(column, audio[n * column_size..n * column_size + column_span])
  }

  var found = List<Column>()
  for number in 0..max(audio.size - lead_in, 0) / column_size {
    at = number * column_size
    found.push(column_of(audio[at..at + column_span]))
  }

  found
}

// Whether each mark is for the row's true height, however loud the audio is.
pub spec fn is_column(column: Column, audio: [Int]) -> Bool {
  opaque
  audio.size == column_span and every row in 0..rows {
    Power.of(greatest_power(audio, row, column_size / frame_hop)) is some(square)
      and column[row] == mark_for(square.isqrt())
  }
}

// With no sample above this, a frame's sums fit in 32 bits. It takes two bats at once to get there.
const moderate = 8191

simd fn column_of(audio: [Audio]) -> Column {
  require audio.size == column_span
  claim never panics
  claim is_column(result, audio)

  // The clamped samples are only used if the clamp changed none of them.
  claim before moderate_powers(used) {
    every n in 0..column_span { used[n] == audio[n] }
  }

  var samples: [Within<moderate>; column_span] = [0; column_span], changed: i32 = 0
  for n in 0..column_span {
    invariant changed != 0 or every k in 0..n { samples[k] == audio[k] }

    samples[n] = i16(audio[n].clamp(-moderate, moderate))
    changed |= i32(samples[n]) ^ audio[n]
  }

  powers = if changed == 0 { moderate_powers(samples) } else { any_powers(audio) }
  var column = [u8(' '); rows]
  for row in 0..rows { column[row] = mark_for(powers[row].isqrt()) }
  column
}

// The square of each row's height, in the frame where that's greatest.
type Power = Int where it >= 0
type Powers = [Power; rows]

// One row's power over a column's first frames, in numbers that have no limit.
spec fn greatest_power(audio: [Int], row: Int, frames: Int) -> Int {
  if frames <= 0 { return 0 }
  max(greatest_power(audio, row, frames - 1), frame_power(audio, row, (frames - 1) * frame_hop))
}

spec fn frame_power(audio: [Int], row: Int, start: Int) -> Int {
  opaque
  if not 0 <= row < rows { return 0 }
  x = probed(audio, start, cosine_probes[row], frame_size) >> 16
  y = probed(audio, start, sine_probes[row], frame_size) >> 16
  x * x + y * y
}

spec fn probed(audio: [Int], start: Int, weights: Probe, count: Int) -> Int {
  if not 0 < count <= frame_size { return 0 }
  probed(audio, start, weights, count - 1)
    + (audio.get(start + count - 1) else 0) * weights[count - 1]
}

simd fn any_powers(audio: [Audio]) -> Powers {
  require audio.size == column_span
  claim every row in 0..rows {
    result[row] == greatest_power(audio, row, column_size / frame_hop)
  }

  var powers: Powers = [0; rows]
  for row in 0..rows {
    for frame in 0..column_size / frame_hop {
      invariant every other in 0..rows {
        powers[other] == greatest_power(
          audio,
          other,
          if other < row { column_size / frame_hop } else if other == row { frame } else { 0 },
        )
      }

      var x = 0, y = 0
      for n in 0..frame_size {
        invariant x == probed(audio, frame * frame_hop, cosine_probes[row], n)
        invariant y == probed(audio, frame * frame_hop, sine_probes[row], n)

        x += Int(audio[frame * frame_hop + n]) * cosine_probes[row][n]
        y += Int(audio[frame * frame_hop + n]) * sine_probes[row][n]
      }

      powers[row] = max(powers[row], (x >> 16) * (x >> 16) + (y >> 16) * (y >> 16))
    }
  }

  powers
}

simd fn moderate_powers(audio: [Within<moderate>; column_span]) -> Powers {
  claim every row in 0..rows {
    result[row] == greatest_power(audio, row, column_size / frame_hop)
  }

  var strongest = [u32(0); 16]
  for trio in 0..column_size / (3 * frame_hop) {
    invariant every row in 0..rows { strongest[row] == greatest_power(audio, row, 3 * trio) }

    powers = powers_of_three(audio, 3 * trio * frame_hop)
    for k in 0..16 { strongest[k] = max(strongest[k], powers[k]) }
  }

  var powers: Powers = [0; rows]
  for row in 0..rows { powers[row] = strongest[row] }
  powers
}

// Works on three frames side by side.
simd fn powers_of_three(audio: [Within<moderate>; column_span], start: Size) -> [u32; 16] {
  require start <= column_size - 3 * frame_hop
  claim every row in 0..rows {
    result[row] == max(
      frame_power(audio, row, start),
      max(
        frame_power(audio, row, start + frame_hop),
        frame_power(audio, row, start + 2 * frame_hop),
      ),
    )
  }

  var x0 = zeros, y0 = zeros, x1 = zeros, y1 = zeros, x2 = zeros, y2 = zeros
  for pair in 0..frame_size / 2 {
    invariant has_probed(x0, y0, audio, start, pair)
    invariant has_probed(x1, y1, audio, start + frame_hop, pair)
    invariant has_probed(x2, y2, audio, start + 2 * frame_hop, pair)

    proof pair_is_probed(audio, start, pair)
    proof pair_is_probed(audio, start + frame_hop, pair)
    proof pair_is_probed(audio, start + 2 * frame_hop, pair)
    size = largest_term * pair
    first = pair_at(audio, start + 2 * pair)
    second = pair_at(audio, start + 2 * pair + frame_hop)
    third = pair_at(audio, start + 2 * pair + 2 * frame_hop)
    add(edit x0, size, cosine_weights[pair], first)
    add(edit y0, size, sine_weights[pair], first)
    add(edit x1, size, cosine_weights[pair], second)
    add(edit y1, size, sine_weights[pair], second)
    add(edit x2, size, cosine_weights[pair], third)
    add(edit y2, size, sine_weights[pair], third)
  }

  var powers = [u32(0); 16]
  for k in 0..16 {
    powers[k] = max(power(x0[k], y0[k]), max(power(x1[k], y1[k]), power(x2[k], y2[k])))
  }

  powers
}

const largest_term = 2 * moderate * largest_weight

inline fn pair_at(audio: [Within<moderate>], at: Size) -> [Within<moderate>; 2] {
  [audio[at], audio[at + 1]]
}

inline fn power(x: i32, y: i32) -> u32 {
  (x >> 16).abs() * (x >> 16).abs() + (y >> 16).abs() * (y >> 16).abs()
}

// Each row is labeled with the frequency in the meadow, and not the pitch that's heard.
fn strip(dial: Dial, second: Second, marks: [Column]) -> Text {
  var text = ""
  for row in reverse 0..rows {
    text.add("{kilohertz(dial + 1000 * (row + 1)).pad_start(7)} |")
    for column in marks { text.push_char(Char(column[row])) }
    text.add("|\n")
  }

  text.add("    kHz +")
  for later in 0..marks.size.ceil_div(columns_a_second) {
    width = min(marks.size - later * columns_a_second, columns_a_second)

    // A label is cut to its second's columns, but never in its number.
    number = "- {second + later}"
    text.add("{number} s ".pad_end(width, '-').first_bytes(max(width, number.size)))
  }

  text + "+\n"
}

// Writes a frequency in kHz, with no more decimals than it needs.
pub fn kilohertz(hertz: Size) -> Text {
  decimals = (hertz % 1000).zero_pad(3)
  if hertz % 1000 == 0 { "{hertz / 1000}" } else { "{hertz / 1000}.{decimals.trim_end_chars("0")}" }
}
