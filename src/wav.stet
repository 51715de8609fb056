// Saves audio as a WAV file: one channel of 16-bit samples.
must only panic explicitly

import io
import tasks
import ./signal { meadow_rate }

const header_size = 44

type DataSize = Int where 0 <= it <= (1 << 32) - header_size
pub type SampleRate = Int where 1 <= it <= meadow_rate

// A game's length isn't known until it ends, so the header is rewritten as the audio grows. That
// also leaves a file that plays if the listener presses Ctrl-C.
pub type Recording { file: io.File, rate: SampleRate }

// Replaces whatever the file held.
pub fn Recording.new(path: Path, rate: SampleRate) -> Recording {
  file = io.open_to_write(path)
  if file.stat().kind != :file { fail file.error(:not_file) }
  file.resize(0)
  file.write_at(0, header(rate, 0))
  Recording { file, rate }
}

// Writes the audio that follows `position` samples. It isn't played until `set_size` takes it in.
pub fn Recording.write(self, position: Size, audio: [i16]) {
  @file.write_at(header_size + 2 * position, bytes_of(audio))
}

// Says that the first `size` samples have all been written.
pub fn Recording.set_size(self, size: Size) {
  data_size = DataSize.of(2 * size) else fail @file.error(:too_large)
  @file.write_at(0, header(@rate, data_size))
}

// Sends what's been written on to the disk, again and again until it's canceled, so that `finish`
// has little to wait for.
pub fn Recording.keep_syncing(self) {
  while tasks.sleep(20ms) is :woke {
    // A failure isn't lost, since every later write or sync of the file fails too.
    tasks.uncanceled(forever, () => @file.sync()) catch _ {}
  }
}

pub fn Recording.finish(self) { @file.sync() }

simd fn bytes_of(audio: [i16]) -> List<u8> {
  // Each sample can be read back whole, from its low byte and then its high one.
  claim result.size == 2 * audio.size
  claim every n, sample in audio {
    result[2 * n] + 256 * result[2 * n + 1] == if sample < 0 { sample + 65_536 } else { sample }
  }

  var bytes = List.filled(2 * audio.size, u8(0))
  for n, sample in audio {
    (bytes[2 * n], bytes[2 * n + 1]) = (u8.wrap(sample), u8.wrap(sample >> 8))
  }

  bytes
}

fn header(rate: SampleRate, data_size: DataSize) -> List<u8> {
  var bytes = copy "RIFF".bytes
  bytes.put_le32(u32(header_size - 8 + data_size))
  bytes.extend("WAVEfmt ")
  bytes.put_le32(16)  // The size of the six fields that follow
  bytes.put_le16(1)   // Plain samples
  bytes.put_le16(1)   // Channels
  bytes.put_le32(u32(rate))
  bytes.put_le32(u32(2 * rate))  // Bytes a second
  bytes.put_le16(2)              // Bytes a sample
  bytes.put_le16(16)             // Bits a sample
  bytes.extend("data")
  bytes.put_le32(u32(data_size))
  bytes
}
