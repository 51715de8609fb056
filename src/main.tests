// Helpers for the tests in end_to_end/, which run the real main on a simulated machine.
import server/scenarios { read_file_bytes }

pub fn with_tool(scene: fn()) { scenarios.run(main, autostart: false, scene) }

// The audio that a player would play from a.wav.
pub fn played() -> List<u8> {
  saved = read_file_bytes("a.wav") else panic("it was saved")
  copy saved[44..44 + saved.load_le32(40)]
}

pub fn played_samples() -> List<i16> {
  saved = played()
  List.filled_by(saved.size / 2, n => i16.wrap(saved.load_le16(2 * n)))
}

// A trace's strip at a whole dial. Each row is blank, unless `filled` has its kHz and its mark.
pub fn steady_strip(dial: Int, width: Size, filled: [(Int, Str)], axis: Str) -> Text {
  var text = ""
  for kilohertz in reverse dial + 1..=dial + 11 {
    mark = filled.first_where(row => row.0 == kilohertz)?.1 else " "
    label = "{kilohertz}".pad_start(7)
    text.add("{label} |{mark.repeat(width)}|\n")
  }

  text + "    kHz {axis}\n"
}
