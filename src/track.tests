import system { FakeDisk }
import ./wav_files { extensible_format, file_of, format, plain, section, sound }

with Fs, Disk, FileInfo, FileControl = FakeDisk.new()

fn open(contents: [u8]) -> Track {
  io.save("a.wav", contents)
  Track.open("a.wav")
}

const samples: List<i16> = [1, -2, 32_767, -32_768, 258]

test "either header is read at each rate, and there's silence on each side of the sound" {
  rate = each(192_000, 256_000, 384_000)
  fields = each(format(u32(rate)), format(u32(rate)) + [0, 0], extensible_format(u32(rate)))
  found = open(file_of([section("fmt ", fields), sound(samples)]))
  expect found.rate.hertz == rate and found.size == 5
  expect found.read(-2, 8) == [0, 0, 1, -2, 32_767, -32_768, 258, 0]
  expect found.read(1, 2) == [-2, 32_767]
    and found.read(-3, 2) == [0, 0]
    and found.read(9, 1) == [0]
}

test "other sections of any length are never heard, whatever they hold" (sizes: [u16; 3]) {
  others = sizes.map(size => section("LIST", "data".repeat(size).first_bytes(size)))
  found = open(file_of([
    others[0],
    section("fmt ", format(256_000)),
    others[1],
    sound(samples),
    others[2],
    sound([7]),
  ]))
  expect found.size == 5 and found.read(-1, 7) == [0, 1, -2, 32_767, -32_768, 258, 0]
}

test "a section is found wherever it falls among many tiny ones" {
  var sections = [section("fmt ", format(192_000))] + List.filled(500, section("JUNK", []))
  sections.push(section("JUNK", List.filled(each(70..100), u8(1))))
  expect open(file_of(sections + [sound(samples)])).read(0, 5) == samples
}

test "a file that's cut short is read as far as its last whole sample" {
  size = each(0..=54)
  contents = plain(384_000, samples).first_items(size)
  if size < 44 {
    expect open(contents) fails Refusal { .. }
  } else {
    whole = (size - 44) / 2
    expect open(contents).size == whole
    expect open(contents).read(0, 5) == samples[..whole] + List.filled(5 - whole, i16(0))
  }
}

test "half a sample at the end of the sound is left out" {
  found = open(file_of([section("fmt ", format(192_000)), section("data", [1, 0, 9])]))
  expect found.size == 1 and found.read(0, 2) == [1, 0]
}

test "a format that doesn't work is refused, with the reason" {
  (fields, problem) = each(
    (format(24_000), Problem.rate(24_000)),
    (format(0), Problem.rate(0)),
    (extensible_format(4_000_000_000), Problem.rate(4_000_000_000)),
    (format(384_000, kind: 3), Problem.not_integers),
    (extensible_format(384_000, kind: 3), Problem.not_integers),
    (extensible_format(384_000)[..39] + [0], Problem.not_integers),
    (format(384_000, channels: 2), Problem.channels(2)),
    (format(384_000, channels: 0), Problem.channels(0)),
    (format(384_000, bits: 24), Problem.bits(24)),
    (format(384_000)[..12] + [4, 0, 16, 0], Problem.bad_format),
    (copy format(384_000)[..15], Problem.bad_format),
    (format(384_000, kind: 0xfffe), Problem.bad_format),
  )
  expect open(file_of([section("fmt ", fields), sound(samples)])) fails Refusal {
    name: "a.wav",
    problem,
  }
}

test "so is a file that lacks a section, or isn't a WAV file" {
  fields = section("fmt ", format(384_000))
  (contents, problem) = each(
    (concat(["RIFX", plain(384_000, samples)[4..]]), Problem.not_wav),
    (section("RIFF", concat(["AVI ", fields, sound(samples)])), Problem.not_wav),
    (file_of([sound(samples)]), Problem.no_format),
    (file_of([fields]), Problem.no_sound),
    (file_of([sound(samples), fields]), Problem.no_sound),
    (
      file_of([fields, concat(["JUNK", List.filled(4, u8(255))]), sound(samples)]),
      Problem.no_sound,
    ),
  )
  expect open(contents) fails Refusal { name: "a.wav", problem }
}

test "a damaged file is refused, or can be read to its end" (changes: List<(u8, u8)>, cut: u8) {
  var contents =
    file_of([section("fmt ", extensible_format(256_000)), section("LIST", [1]), sound(samples)])
  for (at, byte) in changes { contents[at % contents.size] = byte }
  found = open(contents.first_items(cut)) catch Refusal(_) { return }
  expect found.read(0, found.size).size <= contents.size / 2
}

test "a file that shrinks once it's open gives a failed read, and not silence" {
  found = open(plain(384_000, samples))
  io.open_to_write("a.wav").resize(50)
  expect found.read(0, 5) fails io.Error { reason: :changed, .. }
}
