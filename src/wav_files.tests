// Builds WAV files for tests, with none of the program's code.

// Its header gives a size that's `short_by` bytes too small, or too large if that's negative.
pub fn section(name: Str, contents: [u8], short_by: Int = 0) -> List<u8> {
  var bytes = copy name.bytes
  bytes.put_le32(u32(contents.size - short_by))
  bytes.extend(contents)
  if contents.size % 2 == 1 { bytes.push(0) }
  bytes
}

pub fn file_of(sections: [List<u8>], short_by: Int = 0) -> List<u8> {
  var contents = copy "WAVE".bytes
  for one in sections { contents.extend(one) }
  section("RIFF", contents, short_by)
}

// The contents of a plain format section.
pub fn format(rate: u32, kind: u16 = 1, channels: u16 = 1, bits: u16 = 16) -> List<u8> {
  var fields = List<u8>()
  fields.put_le16(kind)
  fields.put_le16(channels)
  fields.put_le32(rate)
  fields.put_le32(rate *% u32(channels * bits / 8))
  fields.put_le16(channels * bits / 8)
  fields.put_le16(bits)
  fields
}

pub fn extensible_format(rate: u32, kind: u8 = 1) -> List<u8> {
  format(rate, kind: 0xfffe)
    + [22, 0, 16, 0, 4, 0, 0, 0]
    + [kind, 0, 0, 0, 0, 0, 16, 0, 128, 0, 0, 170, 0, 56, 155, 113]
}

pub fn sound(samples: [i16], short_by: Int = 0) -> List<u8> {
  var bytes = List<u8>()
  for sample in samples { bytes.put_le16(u16.wrap(sample)) }
  section("data", bytes, short_by)
}

// The sizes of the sound and of the whole file are both `short_by` bytes too small.
pub fn plain(rate: u32, samples: [i16], short_by: Int = 0) -> List<u8> {
  file_of([section("fmt ", format(rate)), sound(samples, short_by)], short_by)
}

pub fn silence(rate: u32, size: Size, short_by: Int = 0) -> List<u8> {
  plain(rate, List.filled(size, i16(0)), short_by)
}
