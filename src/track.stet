// Finds the sound in a WAV file, and reads it. Nothing that the file says is trusted.
must only panic explicitly

import io
import ./signal { Rate }

// Why a file can't be listened to.
pub type Problem =
  | not_wav
  | no_format
  | bad_format
  | rate(u32)
  | not_integers
  | channels(u16)
  | bits(u16)
  | no_sound
  | too_short(Surplus?)

pub data Refusal { name: Text, problem: Problem }

Problem is Shown {
  fn text(self) -> LogLine {
    match self {
      :not_wav => "it isn't a WAV file"
      :no_format => "it's too short or damaged, and has no format section"
      :bad_format => "its format section is damaged"
      :rate(rate) => "it has {rate} samples a second, and only 192000, 256000 and 384000 work"
      :not_integers => "its samples aren't plain integers"
      :channels(count) => "it has {count} channels, and only mono works"
      :bits(count) => "its samples have {count} bits, and only 16 work"
      :no_sound => "it's too short or damaged, and has no sound after its format section"
      :too_short(none) => no_audio
      :too_short(some(surplus)) => "{no_audio}, but {surplus}"
    }
  }
}

const no_audio: LogLine = "the recording is too short, and there's no audio to hear"

// What a file has past both of the ends in its header: the sound's, and the whole file's.
pub data Surplus { bytes: Size }

Surplus is Shown {
  fn text(self) -> LogLine {
    "it's {@bytes} bytes longer than its header says, and those aren't heard"
  }
}

// A section's size is given in 32 bits, and a sample takes two bytes.
pub type SampleCount = Int where 0 <= it < 1 << 31

// A sample's number, which may be before or after the sound.
type Place = Int where -(1 << 56) <= it <= 1 << 56

// The samples of an open file, which has `size` whole ones from the byte `start` on.
pub type Track {
  file: io.File,
  pub readonly rate: Rate,
  start: Size,
  pub readonly size: SampleCount,
  pub readonly surplus: Surplus?,
}

// Whether every read of the file so far has agreed with these contents.
pub spec fn Track.holds(self, contents: [u8]) -> Bool { io.holds(@file.name, contents) }

// The sound, if the file has these contents.
pub spec fn Track.samples(self, contents: [u8]) -> [i16] {
  range_list(0, @size).map(n => sample_at(contents, @start + 2 * n))
}

// A sample is its low byte and then its high one, which has the sign.
spec fn sample_at(bytes: [u8], at: Int) -> i16 {
  unsigned = (bytes.get(at) else 0) + 256 * Int(bytes.get(at + 1) else 0)
  i16(if unsigned >= 32_768 { unsigned - 65_536 } else { unsigned })
}

pub fn Track.open(path: Path) -> Track {
  claim never panics
  claim never uses files except [files.read]

  file = io.open(path)
  stat = file.stat()
  if stat.kind == :folder { fail file.error(:is_folder) }
  if stat.kind != :file { fail file.error(:not_file) }
  Track.of(file) catch Problem(problem) { fail Refusal { name: path.display(), problem } }
}

fn Track.of(take file: io.File) -> Track {
  file_size = file.size()
  riff = file.read_exact(0, 12) else fail Problem.not_wav
  if not (riff.starts_with("RIFF") and riff.ends_with("WAVE")) { fail Problem.not_wav }

  format = find_section(file, file_size, "fmt ", 12) else fail Problem.no_format
  fields = file.read_exact(format.start, min(format.size, extensible_size))
  rate = rate_of(fields else fail Problem.no_format)
  sound = find_section(file, file_size, "data", format.start + padded(format.size))
    else fail Problem.no_sound

  // One byte more may just be a section's spare one.
  bytes = file_size - max(sound.start + sound.size, 8 + Int(riff.load_le32(4)))
  surplus = if bytes >= 2 { Surplus { bytes } } else { none }
  size = min(sound.size, file_size - sound.start) / 2
  Track { file, rate, start: sound.start, size, surplus }
}

// A section's contents, which may go on past the end of a file that was cut short.
data Section { start: Size, size: u32 }

// A section of odd length is followed by one spare byte.
fn padded(size: u32) -> Size { Int(size) + size % 2 }

// The size of a WAV file is given in 32 bits too, so a longer one isn't searched to its end.
const largest_file = (1 << 32) + 8

// A damaged file can seem to have millions of tiny sections, so many are read at a time.
const window_size = 4096

// Returns the first section with this name, from the one at the byte `from` on.
fn find_section(file: io.File, file_size: Size, name: Str, from: Size) -> Section? {
  wanted = name.bytes.le32(0) else panic("a name has four letters")
  end = min(file_size, largest_file)
  var at = from
  while at + 8 <= end {
    window = file.read_exact(at, min(window_size, end - at)) else fail file.error(:changed)
    var offset: Size = 0
    while offset + 8 <= window.size {
      size = window.load_le32(offset + 4)
      if window.load_le32(offset) == wanted { return Section { start: at + offset + 8, size } }
      offset += 8 + padded(size)
    }

    at += offset
  }

  none
}

const plain_size = 16
const plain_integers = 1

// This format has a longer section, which ends with a 16-byte code for the real one.
const extensible = 0xfffe
const extensible_size = 40

const extensible_integers: [u8; 16] = [
  1, 0, 0, 0, 0, 0, 0x10, 0, 0x80, 0, 0, 0xaa, 0, 0x38, 0x9b, 0x71,
]

// Returns the rate in a format section, if that's for one channel of 16-bit integers.
fn rate_of(fields: [u8]) -> Rate {
  if fields.size < plain_size { fail Problem.bad_format }
  (kind, channels, hertz) = (fields.load_le16(0), fields.load_le16(2), fields.load_le32(4))
  (frame_bytes, bits) = (fields.load_le16(12), fields.load_le16(14))
  if kind == extensible and fields.size < extensible_size { fail Problem.bad_format }

  rate = Rate.all.first_where(rate => rate.hertz == hertz) else fail Problem.rate(hertz)
  if not (kind == plain_integers
      or (kind == extensible and fields[24..40] == extensible_integers)) {
    fail Problem.not_integers
  }

  if channels != 1 { fail Problem.channels(channels) }
  if bits != 16 { fail Problem.bits(bits) }
  if frame_bytes != 2 { fail Problem.bad_format }
  rate
}

// Returns `count` samples, from number `first` on. There's silence on each side of the sound.
pub fn Track.read(self, first: Place, count: Size) -> List<i16> {
  // Nothing else in the file is ever heard.
  claim never uses files except [files.read]
  claim if succeeds { result.size == count }
  claim every contents: List<u8> {
    if succeeds and @holds(contents) {
      every n in 0..count { result[n] == (@samples(contents).get(first + n) else 0) }
    }
  }

  var samples = List.filled(count, i16(0))
  (from, to) = (max(first, 0), min(first + count, @size))
  if from < to {
    bytes = @file.read_exact(@start + 2 * from, 2 * (to - from)) else fail @file.error(:changed)
    decode(bytes, edit samples[from - first..to - first])
  }

  samples
}

simd fn decode(bytes: [u8], edit samples: [i16]) {
  require bytes.size == 2 * samples.size
  claim every n in 0..samples.size { samples[n] == sample_at(bytes, 2 * n) }

  for n in 0..samples.size { samples[n] = i16.wrap(bytes.load_le16(2 * n)) }
}
