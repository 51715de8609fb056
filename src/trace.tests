import random
import ./exact
import ./tones

fn tone(pitch: Int, height: Int, size: Size) -> List<Audio> {
  tones.cosine(16 * pitch, F64(height), size).map(sample => Audio(sample))
}

fn drawn(audio: [Audio], chunk_size: Size) -> Text {
  var trace = Trace(40_000, 6), text = ""
  for chunk in columns_of(List.filled(lead_in, Audio(0)) + audio).chunks(chunk_size) {
    trace.feed(chunk, edit text)
  }

  trace.finish(edit text)
  text
}

test "a quiet tone is drawn on its row, while it lasts" {
  silence = List.filled(6000, Audio(0))
  expect drawn(silence + tone(3000, 80, 6000) + silence + tone(11_000, 80, 6000), 1000) == """
         51 |                        ........|
         50 |                                |
         49 |                                |
         48 |                                |
         47 |                                |
         46 |                                |
         45 |                                |
         44 |                                |
         43 |        ........                |
         42 |                                |
         41 |                                |
        kHz +- 6 s --------------------------+

    """
}

test "a louder tone has a darker mark, and stays on its row" {
  (height, mark) = each((30, ' '), (80, '.'), (200, ':'), (700, '+'), (2000, '*'), (32_767, '#'))
  row = each(0..rows)
  column = column_of(tone(1000 * (row + 1), height, column_span))
  expect Char(column[row]) == mark and column.count(other => other != ' ') <= 1
}

test "a click isn't missed, wherever it falls in a column" {
  for at in column_size..2 * column_size {
    var audio = List.filled(3 * column_size, Audio(0))
    audio[at] = 4000  // This gives a height of 333 in the middle of a frame, and half between two.
    expect drawn(audio, 5000).contains(":")
  }
}

test "five seconds make two strips and a half, however they're divided" {
  audio = tone(5500, 900, 5 * audio_rate)
  text = drawn(audio, audio.size)
  expect text.lines().map(line => line.size) == List.filled(24, 74) + List.filled(12, 42)
  expect text.contains("- 9 s -") and text.contains("- 10 s -")
  expect drawn(audio, each(1, 7, 63, 65)) == text
}

// Reads the strips back, for a trace of this many columns.
fn check_labels(start_second: Size, count: Size) {
  var trace = Trace(40_000, start_second), text = "", numbers = List<Int>()
  trace.feed(List.filled(count, [u8('#'); rows]), edit text)
  trace.finish(edit text)
  for number, lines in text.lines().chunks(12).list() {
    width = min(count - 64 * number, 64)
    for row in lines[..11] { expect row[8..] == "|{"#".repeat(width)}|" }

    // Each second's label starts under its first column.
    axis = lines[11].trim_prefix("    kHz +").strip_suffix("+") else panic("it ends with a +")
    for at in 0..width by 32 {
      expect axis[at..].starts_with("- ")
      numbers.push(axis[at + 2..].cut(' ').0.to_int() else panic("a label has a number"))
    }

    // The line is only longer than the rows if it ends with a number.
    expect axis.size == width or (axis.size > width and axis[axis.size - 1].is_digit())
  }

  expect numbers == List.filled_by(count.ceil_div(32), later => start_second + later)
}

test "every second that has a column gets its whole number" (start_second: u32, count: u8) {
  check_labels(start_second, count)
}

test "so it does at every width, where the numbers gain a digit" {
  start_second = each(0, 8, 9, 98, 99, 998, 999, 9998, 9999, 86_399)
  for count in 0..=130 { check_labels(start_second, count) }
}

fn check_marks(audio: [Audio]) {
  expect column_of(audio)[..] == List.filled_by(rows, row => exact.mark(audio, row))
}

test "a column has exactly the slow version's marks" (seed: u32) {
  var rng = random.new(seed)
  for height in [160, 400, 1200, 4000, 8190, 11_000, 32_767, 300_000, (1 << 29) - 1] {
    audio = List.filled_by(column_span, _ => Audio(rng.between(-height - 1, height)))
    check_marks(audio)
  }
}

test "so has the loudest square wave's, and one that's just moderate" {
  pitch = 1000 * each(1..=rows)
  (low, high) = each((-(1 << 29), 1 << 29), (-32_768, 32_767), (-8191, 8191), (-8192, 8191))
  audio = tone(pitch, 100, column_span).map(x => Audio(if x < 0 { low } else { high }))
  check_marks(audio)
}

expect kilohertz(42_000) == "42" and kilohertz(40_500) == "40.5" and kilohertz(100_001) == "100.001"
