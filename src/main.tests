// These tests run the real main on a simulated machine.
import codec
import server/scenarios {
  CommandResult, main_host, read_file_bytes, run_command, start_command, write_file,
}
import ./tones
import ./wav_files { silence }

fn with_tool(scene: fn()) { scenarios.run(main, autostart: false, scene) }

test "a test tone is drawn at its own frequency" with scenarios {
  with_tool(() => {
    result = run_command("listen --dial 40.5 --tone 43.5 --seconds 1")
    expect result.exit_code == 0 and result.stdout.lines().size == 12
    expect result.stdout.contains("   43.5 |################################|\n")
    expect result.stdout.count("#") == 32
  })
}

test "the trace is the same for any chunk size, and differs from night to night" with scenarios {
  with_tool(() => {
    usual = run_command("listen --dial 40 --seconds 1")
    expect usual.exit_code == 0
    expect run_command("listen --dial 40 --seconds 1 --chunk 37") == usual
    expect run_command("listen --dial 40 --seconds 1 --chunk 384000") == usual
    expect run_command("listen --dial 40 --seconds 1 --seed 2") != usual
  })
}

test "the audio is saved as a WAV file, in place of what was there" with scenarios {
  with_tool(() => {
    write_file("a.wav", "x".repeat(100_000))
    expect run_command("listen --dial 40 --tone 43 --seconds 1 --out a.wav").exit_code == 0
    saved = read_file_bytes("a.wav") else panic("it was saved")
    expect saved.size == 44 + 48_000
    expect codec.hex(saved[..44])
      == "52494646a4bb000057415645666d74201000000001000100c05d000080bb0000020010006461746180bb0000"

    // At 3 kHz, a cycle is eight samples.
    samples = played_samples()
    for n in 100..23_900 { expect (Int(samples[n]) + samples[n + 4]).abs() <= 3 }
    expect (tones.measure(samples, 3000, 0, 24_000).0 - 5000.0).abs() < 10.0
  })
}

// One in the band comes out with a height of 5,000, and 70 dB below that is 1.6.
test "a test tone just below the dial is 70 dB down, as README.md says" with scenarios {
  with_tool(() => {
    expect run_command("listen --dial 95.756 --tone 95.672 --seconds 1 -o a.wav").exit_code == 0
    samples = played_samples()
    expect samples.size == 24_000 and tones.peak(samples) <= 2
  })
}

test "the saved audio is the same for any chunk size" with scenarios {
  with_tool(() => {
    expect run_command("listen --dial 40 --seconds 1 -o a.wav").exit_code == 0
    expect run_command("listen --dial 40 --seconds 1 -o b.wav --chunk 1001").exit_code == 0
    expect read_file_bytes("a.wav") is some(first) and read_file_bytes("b.wav") == first
  })
}

test "a file that can't be made is reported before any listening" with scenarios {
  with_tool(() => {
    expect run_command("listen --dial 40 --out nowhere/a.wav")
      == CommandResult { exit_code: 1, stderr: "bats: \"nowhere/a.wav\": no such file or folder\n" }
  })
}

test "so is a device, with the reason" with scenarios {
  command = each("listen --dial 40", "play", "record")
  with_tool(() => {
    expect run_command("{command} --out /dev/null") == CommandResult {
      exit_code: 1,
      stderr: "bats: \"/dev/null\": it's a pipe, a socket or a device that can't be used here\n",
    }
  })
}

test "a number that's out of range is refused, and its option is named" with scenarios {
  (option, value) = each(
    ("--dial", "14.999"),
    ("--dial", "120.001"),
    ("--dial", "40.0001"),
    ("--dial", "bat"),
    ("--tone", "192"),
    ("--tone", "-1"),
    ("--seconds", "0"),
    ("--seconds", "86401"),
    ("--chunk", "0"),
  )
  with_tool(() => {
    dial = if option == "--dial" { "" } else { "--dial 40" }
    result = run_command("listen {option} {value} {dial}")
    expect result.exit_code == 2 and result.stdout == "" and result.stderr.contains(option)
  })
}

test "a reader that goes away ends the tool with 141" with scenarios {
  with_tool(() => {
    process = start_command("listen --dial 40")
    process.close_output()
    expect process.wait_for_exit(1m) == 141
  })
}

// On night 3, the hunters are the gong, the pip and the sprite.
test "a game is won by naming the three hunters" with scenarios {
  with_tool(() => {
    result =
      run_command("play --seed 3", input: "41\npip\npiper\npiper\nbanana\n9\ngong\nsprite\n41\n")
    expect result.exit_code == 0 and result.stderr == ""
    for line in [
      "[16 kHz, 60 s left, 0 named, 0 wrong] \n     52 |",
      "Yes! A Clover pip flickers past",
      "No, there's no Lantern piper here tonight.\n",
      "You've already tried the Lantern piper.\n",
      dialogue.unknown,
      "The dial runs from 15 to 120 kHz.\n",
      "[41 kHz, 58 s left, 2 named, 1 wrong] ",
    ] {
      expect result.stdout.contains(line)
    }

    expect result.stdout.ends_with("Score: 391\n") and result.stdout.count("kHz +-") == 1
  })
}

test "the hunters are revealed after three misses, a quit or the end of input" with scenarios {
  (input, score) = each(("piper\nseesaw\nskimmer\npip\n", -75), ("quit\npip\n", 0), ("", 0))
  with_tool(() => {
    result = run_command("play --seed 3", input: input)
    expect result.exit_code == 0 and result.stdout.ends_with("Score: {score}\n")
    expect result.stdout.contains("  Clover pip      got away\n")
  })
}

test "a line that's too long is one mistyped line, whatever is at its ends" with scenarios {
  padding = " ".repeat(each(1021, 1024, 4093, 200_000))
  line = each("pip{padding}", "{padding}pip")
  rest = each("", "\n", "\r\ngong\n")
  with_tool(() => {
    expect run_command("play --seed 3", input: " {line}{rest}")
      == run_command("play --seed 3", input: "banana{rest}")
  })
}

test "a line of 1,024 bytes is still read" with scenarios {
  with_tool(() => {
    result = run_command("play --seed 3", input: "pip\n".pad_start(1024))
    expect result.stdout.ends_with("Score: 100\n")
  })
}

test "a game records each turn, and the meadow goes on between them" with scenarios {
  with_tool(() => {
    expect run_command("play --seed 3 --out game.wav", input: "20\n41\n").exit_code == 0
    expect run_command("listen --seed 3 --dial 20 --seconds 2 --out first.wav").exit_code == 0
    expect run_command("listen --seed 3 --dial 41 --seconds 2 --out again.wav").exit_code == 0
    saved = read_file_bytes("game.wav") else panic("it was saved")
    expect saved.size == 44 + 2 * 96_000 and saved.load_le32(40) == 2 * 96_000
    expect read_file_bytes("first.wav") is some(first) and first[44..] == saved[44..96_044]
    expect read_file_bytes("again.wav") is some(again) and again[44..] != saved[96_044..]
  })
}

// Each of these saves two seconds, if its input is one empty line.
const recorders: List<Text> = ["listen --dial 16 --seconds 2 -o a.wav", "play --seed 1 -o a.wav"]

// The audio that a player would play.
fn played() -> List<u8> {
  saved = read_file_bytes("a.wav") else panic("it was saved")
  copy saved[44..44 + saved.load_le32(40)]
}

fn played_samples() -> List<i16> {
  saved = played()
  List.filled_by(saved.size / 2, n => i16.wrap(saved.load_le16(2 * n)))
}

test "a write that fails is reported, and the header doesn't take in what was lost" with scenarios {
  set_time_limit(120s)

  // It takes four changes to make the file and its header.
  (command, earlier_changes) = (each(recorders), each(4, 5, 12))
  with_tool(() => {
    main_host().edit_disk(disk => { disk.failing_changes = [earlier_changes] })
    result = run_command(command, input: "\n")
    expect result.exit_code == 1 and result.stderr.starts_with("bats: \"a.wav\": ")
    expect played().is_empty()
  })
}

test "a sync that fails is reported" with scenarios {
  set_time_limit(120s)
  command = each(recorders + ["record --seconds 1 -o a.wav"])
  with_tool(() => {
    write_file("a.wav", "old")
    main_host().edit_disk(disk => { disk.syncs_before_failure = 1 })
    expect run_command(command, input: "\n").exit_code == 1
  })
}

test "a recording that's cut short plays about as far as the trace had got" with scenarios {
  set_time_limit(120s)
  with_tool(() => {
    command = "listen --dial 16 --seconds 3 -o a.wav"
    expect run_command(command).exit_code == 0
    whole = played()
    process = start_command(command)
    process.close_output()
    expect process.wait_for_exit(1m) == 141 and whole.starts_with(played())

    // That's the first strip, and the rest of the part that completed it.
    expect 2 * 48_000 <= played().size <= 2 * 48_000 + 12_000
  })
}

test "a game's turns at one dial sound like one long listen to the night that it names"
    with scenarios {
  set_time_limit(120s)
  with_tool(() => {
    welcome = run_command("play -o a.wav", input: "41\n\n").stdout.lines()[0]
    night = welcome.trim_prefix("Dusk falls on the meadow, on night ").trim_suffix(".")
    turns = played()
    expect run_command("listen --dial 41 --seconds 4 --seed {night} -o a.wav").exit_code == 0
    expect turns.size == 4 * 48_000 and turns == played()
  })
}

// Whether a trace has any mark that's darker than a speck of noise.
fn shows_a_bat(output: Str) -> Bool {
  output.lines().any(line => line.ends_with("|") and line.bytes.any(mark => ":+*#".has(mark)))
}

// On both nights, a bat just below the band is in the middle of a call as a stretch begins.
test "a band with no bat in it shows none, even as listening starts and stops" with scenarios {
  set_time_limit(120s)
  with_tool(() => {
    expect shows_a_bat(run_command("listen --dial 80 --seed 202 --seconds 1").stdout)
    expect not shows_a_bat(run_command("listen --dial 88 --seed 202 --seconds 1").stdout)
    expect not shows_a_bat(run_command("play --seed 170", input: "87\n\n").stdout)
  })
}

test "a tone is recorded from its first sample, in place of what was there" with scenarios {
  with_tool(() => {
    write_file("a.wav", "x".repeat(1_000_000))
    expect run_command("record --tone 96 --seconds 1 --out a.wav") == CommandResult { exit_code: 0 }
    saved = read_file_bytes("a.wav") else panic("it was saved")
    expect saved.size == 44 + 768_000
    expect codec.hex(saved[..44])
      == "5249464624b80b0057415645666d7420100000000100010000dc050000b80b00020010006461746100b80b00"

    // At 96 kHz, a cycle is four samples.
    for n, sample in played_samples() {
      expect (Int(sample) - [0, 10_000, 0, -10_000][n % 4]).abs() <= 2
    }
  })
}

test "six seconds of night 1 are recorded by default" with scenarios {
  set_time_limit(120s)
  with_tool(() => {
    expect run_command("record -o a.wav") == CommandResult { exit_code: 0 }
    var field = Meadow(1), expected = List.filled(6 * 384_000, i16(0))
    field.fill(edit expected)
    expect played_samples() == expected
  })
}

test "a wrong option for record is named, and nothing is saved" with scenarios {
  (options, wrong) = each(
    ("--seconds 1", "--out"),
    ("-o a.wav --seconds 0", "--seconds"),
    ("-o a.wav --seconds 3601", "--seconds"),
    ("-o a.wav --tone 192", "--tone"),
  )
  with_tool(() => {
    result = run_command("record {options}")
    expect result.exit_code == 2 and result.stdout == "" and result.stderr.contains(wrong)
    expect read_file_bytes("a.wav") is none
  })
}

test "a night whose write fails is reported, and plays as far as it got" with scenarios {
  set_time_limit(120s)
  with_tool(() => {
    // It takes four changes to make the file and its header, and two for each quarter second.
    main_host().edit_disk(disk => { disk.failing_changes = [6] })
    result = run_command("record --seconds 1 -o a.wav")
    expect result.exit_code == 1 and result.stderr.starts_with("bats: \"a.wav\": ")
    expect played().size == 768_000 / 4
  })
}

test "a recorded tone is heard whole or in part, and is never overwritten" with scenarios {
  set_time_limit(120s)
  with_tool(() => {
    expect run_command("record --tone 43 --seconds 3 --out tone.wav")
      == CommandResult { exit_code: 0 }
    saved = read_file_bytes("tone.wav") else panic("it was saved")
    expect saved.size == 44 + 2 * 1_152_000
    expect run_command("listen --dial 40 --in tone.wav --out ./tone.wav")
      == CommandResult { exit_code: 2, stderr: "bats: --out can't be the --in file (see --help)\n" }

    axis = "+- 0 s --------------------------- 1 s --------------------------+"
    whole_tone = steady_strip(40, 64, [(43, "#")], axis)
      + steady_strip(40, 31, [(43, "#")], "+- 2 s -------------------------+")
    expect run_command("listen --dial 40 --in tone.wav")
      == CommandResult { exit_code: 0, stdout: whole_tone }

    second_of_tone = steady_strip(35, 32, [(43, "#")], "+- 1 s --------------------------+")
    expect run_command("listen --dial 35 --in tone.wav --from 1 --seconds 1 --chunk 7")
      == CommandResult { exit_code: 0, stdout: second_of_tone }
    expect read_file_bytes("tone.wav") == saved
  })
}

const feeding_buzz = """
       52 |  +   +++++++++++++++++       +  *   *  *   *  *.  *  *   *  *  |
       51 |  +   ++++++++++*++++++    .  +  +   *  +.  *  *   *  *   *  *  |
       50 |  +   ++++++++*+*++++++.      *  *   *  *   *  *:  *  *   *  *  |
       49 |  +   *+*++*++***++++++       * .*.  *  *   *  *+ .*  *   *  *  |
       48 |  +   +****+**+***+++++       +  *   *  *   *  +*  *  *   *  *  |
       47 |  *   ++++**+*******+++ .     *  *.  *  *   *  :*  *. #   *  *  |
       46 |  +   ****************+       * .*:  #  *:  #   #  #  *   #  #+ |
       45 |  * . ****************+       #  #*  #  #:  #   #  #  #   #  *# |
       44 |  :   :++++++**********       + .:+  +  +:  +   +  +  +   +  .+ |
       43 |.     .    .  ..::+****       .      .  .   .   .     .    .. . |
       42 |        .          .:++      .  .                               |
      kHz +- 2 s --------------------------- 3 s --------------------------+

  """

test "part of a recorded night is heard just as it was live" with scenarios {
  set_time_limit(120s)
  with_tool(() => {
    expect run_command("record --seed 3 --seconds 5 --out night.wav")
      == CommandResult { exit_code: 0 }
    expect read_file_bytes("night.wav")?.size == 44 + 2 * 1_920_000
    expect run_command("listen --dial 41 --in night.wav --from 2 --seconds 2 --out heard.wav")
      == CommandResult { exit_code: 0, stdout: feeding_buzz }
    expect run_command("listen --dial 41 --seed 3 --seconds 4 --out a.wav").exit_code == 0
    heard = read_file_bytes("heard.wav") else panic("it was saved")
    expect heard.load_le32(40) == 96_000 and heard[44..] == played()[96_000..]

    expect run_command("listen --dial 41 --in night.wav --from 5 --out heard.wav")
      == CommandResult {
        exit_code: 1,
        stderr: "bats: night.wav: the recording is too short, and there's no audio to hear\n",
      }

    expect read_file_bytes("heard.wav") == heard
    expect run_command("listen --dial 41 --in heard.wav") == CommandResult {
      exit_code: 1,
      stderr: "bats: heard.wav: it has 24000 samples a second, and only 192000, 256000 and 384000 work\n",
    }
  })
}

test "a file's audio is 184 samples shorter than it is, and only whole columns are drawn"
    with scenarios {
  set_time_limit(120s)
  (rate, size, samples, columns) = each(
    (384_000, 2960, 1, 0),
    (256_000, 1974, 1, 0),
    (192_000, 1480, 1, 0),
    (384_000, 14_943, 749, 0),
    (256_000, 9963, 750, 1),
    (192_000, 49_487, 6001, 8),
  )
  with_tool(() => {
    write_file("in.wav", silence(u32(rate), size))
    result = run_command("listen --dial 40 --in in.wav --seconds 86400 -o a.wav")
    expect result.exit_code == 0 and played().size == 2 * samples
    expect read_file_bytes("a.wav")?.size == 44 + 2 * samples
    expect if columns == 0 {
      result.stdout == ""
    } else {
      result.stdout.starts_with("     51 |{" ".repeat(columns)}|\n")
    }
  })
}

test "a refusal is one line, with no trace, and comes before --out is touched" with scenarios {
  set_time_limit(120s)
  (options, code, words) = each(
    ("--in good.wav --seed 1", 2, "--seed"),
    ("--in good.wav --tone 43", 2, "--tone"),
    ("--from 0", 2, "--from"),
    ("--in good.wav --from -1", 2, "--from"),
    ("--in good.wav --from 86401", 2, "--from"),
    ("--in good.wav --from 0.5", 2, "--from"),
    ("--in a.wav", 2, "--out"),
    ("--in good.wav --from 86400", 1, "good.wav: the recording is too short"),
    ("--in short.wav", 1, "short.wav: the recording is too short"),
    ("--in missing.wav", 1, "\"missing.wav\": no such file"),
    ("--in text.wav", 1, "text.wav: it isn't a WAV file"),
    ("--in .", 1, "folder"),
    ("--in /dev/null", 1, "\"/dev/null\": it's a pipe, a socket or a device"),
  )
  with_tool(() => {
    write_file("good.wav", silence(192_000, 1480))
    write_file("short.wav", silence(192_000, 1479))
    write_file("text.wav", "Dusk falls on the meadow.")
    write_file("a.wav", "old")
    result = run_command("listen --dial 40 {options} --out a.wav")
    expect result.exit_code == code and result.stdout == ""
    expect result.stderr.lines().size == 1 and result.stderr.contains(words)
    expect read_file_bytes("a.wav") == "old".bytes
  })
}

test "a failed write or a closed pipe ends the listening to a file too" with scenarios {
  set_time_limit(120s)
  with_tool(() => {
    write_file("in.wav", silence(384_000, 20_000))
    process = start_command("listen --dial 40 --in in.wav")
    process.close_output()
    expect process.wait_for_exit(1m) == 141

    main_host().edit_disk(disk => { disk.failing_changes = [4] })
    result = run_command("listen --dial 40 --in in.wav -o a.wav")
    expect result.exit_code == 1 and result.stderr.starts_with("bats: \"a.wav\": ")
    expect played().is_empty()
  })
}

test "the gain darkens the test tone's marks" with scenarios {
  (gain, mark) = each((1, "*"), (2, "#"))
  drawn = steady_strip(40, 32, [(43, mark), (44, mark)], "+- 0 s --------------------------+")
  with_tool(() => {
    expect run_command("listen --dial 40 --tone 43.5 --seconds 1 --gain {gain}")
      == CommandResult { exit_code: 0, stdout: drawn }
  })
}

test "the gain goes with --in, --from, --chunk and --out" with scenarios {
  set_time_limit(120s)
  with_tool(() => {
    expect run_command("record --tone 61.1 --seconds 3 --out tone.wav")
      == CommandResult { exit_code: 0 }
    filled = [(60, ":"), (61, "#"), (62, "+"), (63, ".")]
    drawn = steady_strip(55, 31, filled, "+- 2 s -------------------------+")
    expect run_command("listen --dial 55 --in tone.wav --from 2 --gain 3 --chunk 1000 --out a.wav")
      == CommandResult { exit_code: 0, stdout: drawn }
    audio = played_samples()
    expect audio.size == 23_816
    expect (tones.measure(audio, 6100, 0, audio.size).0 - 15_000.0).abs() <= 150.0
  })
}

test "a faint tone leaves no mark until it's turned up" with scenarios {
  (gain, height, marks) = each((1, 30.0, "  "), (8, 240.0, "::"))
  with_tool(() => {
    write_file("in.wav", wav_files.plain(384_000, tones.cosine(45_000, 60.0, 38_400)))
    result = run_command("listen --dial 40 --in in.wav --gain {gain} -o a.wav")
    expect result.exit_code == 0 and result.stdout.contains("     45 |{marks}|\n")
    expect (tones.measure(played_samples(), 5000, 0, 2216).0 - height).abs() <= 1.0
  })
}

test "a gain of 1 changes nothing in the meadow, and others turn up each sample" with scenarios {
  set_time_limit(120s)
  with_tool(() => {
    command = "listen --dial 41 --seed 3 --seconds 1 -o a.wav"
    usual = run_command(command)
    (saved, audio) = (read_file_bytes("a.wav"), played_samples())
    expect run_command("{command} --gain 1") == usual and read_file_bytes("a.wav") == saved

    louder = run_command("{command} --gain 5")
    expect louder.exit_code == 0 and louder.stdout.count("#") > usual.stdout.count("#")
    expect louder.stdout.size == usual.stdout.size and played_samples().size == audio.size
    for n, sample in played_samples() { expect (sample - 5 * Int(audio[n])).abs() <= 2 }
  })
}

test "a wrong gain is refused before --out is touched, and only listen takes one" with scenarios {
  command = each(
    "listen --dial 40 --gain 9",
    "listen --dial 40 --gain 0",
    "listen --dial 40 --gain 1.5",
    "listen --dial 40 --gain -1",
    "listen --dial 40 --gain loud",
    "listen --dial 40 --in missing.wav --gain 9",
    "play --seed 3 --gain 2",
    "record --gain 1",
  )
  out = each("", "--out a.wav")
  with_tool(() => {
    write_file("a.wav", "old")
    result = run_command("{command} {out}")
    expect result.exit_code == 2 and result.stdout == "" and result.stderr.contains("--gain")
    expect read_file_bytes("a.wav") == "old".bytes
  })
}

test "the help describes the gain" with scenarios {
  with_tool(() => {
    expect run_command("listen --help").stdout
      .lines()
      .any(line => line.contains("--gain N") and line.ends_with("(1 to 8) (1 by default)"))
  })
}

// A trace's strip at a whole dial. Each row is blank, unless `filled` has its kHz and its mark.
fn steady_strip(dial: Int, width: Size, filled: [(Int, Str)], axis: Str) -> Text {
  var text = ""
  for kilohertz in reverse dial + 1..=dial + 11 {
    mark = filled.first_where(row => row.0 == kilohertz)?.1 else " "
    text.add("     {kilohertz} |{mark.repeat(width)}|\n")
  }

  text + "    kHz {axis}\n"
}

test "a tone that's turned up past the limit is drawn with no overtones" with scenarios {
  set_time_limit(120s)
  with_tool(() => {
    axis = "+- 0 s --------------------------+"
    expect run_command("listen --dial 40 --tone 43 --seconds 1 --gain 8")
      == CommandResult { exit_code: 0, stdout: steady_strip(40, 32, [(43, "#")], axis) }
    expect run_command("listen --dial 60 --tone 61 --seconds 1 --gain 7")
      == CommandResult { exit_code: 0, stdout: steady_strip(60, 32, [(61, "#")], axis) }
    expect run_command("listen --dial 70 --tone 74.55 --seconds 1 --gain 8") == CommandResult {
      exit_code: 0,
      stdout: steady_strip(70, 32, [(73, ":"), (74, "#"), (75, "#"), (76, ":")], axis),
    }
  })
}

test "so is one in a file, though its saved audio is held at the limit" with scenarios {
  set_time_limit(120s)
  with_tool(() => {
    expect run_command("record --tone 73.5 --seconds 12 --out tone.wav")
      == CommandResult { exit_code: 0 }
    axis = "+- 10 s -------------------------- 11 s ------------------------+"
    expect run_command("listen --dial 70 --in tone.wav --from 10 --gain 8 --chunk 7 --out a.wav")
      == CommandResult { exit_code: 0, stdout: steady_strip(70, 63, [(73, "#"), (74, "#")], axis) }
    audio = played_samples()
    expect audio.size == 47_816 and audio.min() == -32_768 and audio.max() == 32_767
    expect run_command("listen --dial 70 --in tone.wav --gain 9")
      == CommandResult { exit_code: 2, stderr: "bats: --gain must be 1 to 8 (see --help)\n" }
  })
}

test "a file that's longer than its header says is heard that far, and the rest is reported"
    with scenarios {
  set_time_limit(120s)
  with_tool(() => {
    write_file("a.wav", silence(384_000, 384_000))
    first_second = run_command("listen --dial 40 --in a.wav").stdout
    write_file("a.wav", silence(384_000, 1_152_000, short_by: 1_536_000))
    expect run_command("listen --dial 40 --in a.wav") == CommandResult {
      exit_code: 0,
      stdout: first_second,
      stderr: "bats: a.wav: it's 1536000 bytes longer than its header says, and those aren't heard\n",
    }
  })
}

test "so is the sound after a header that says there's none" with scenarios {
  set_time_limit(120s)
  with_tool(() => {
    write_file("a.wav", silence(384_000, 1_152_000, short_by: 2_304_000))
    expect run_command("listen --dial 40 --in a.wav") == CommandResult {
      exit_code: 1,
      stderr: "bats: a.wav: the recording is too short, and there's no audio to hear, but "
        + "it's 2304000 bytes longer than its header says, and those aren't heard\n",
    }
  })
}

// The header of a file with 6,000 bytes of sound puts the sound's end and the whole file's this far
// before the real end, or after it if that's negative.
fn check_ends(notes_size: u8, sound_short_by: Int, whole_short_by: Int, options: Str) {
  sections = [
    wav_files.section("fmt ", wav_files.format(192_000)),
    wav_files.section("LIST", List.filled(notes_size, u8(1))),
    wav_files.sound(tones.cosine(86_000, 1000.0, 3000), sound_short_by),
  ]
  with_tool(() => {
    command = "listen --dial 40 --in in.wav {options} -o a.wav"
    write_file("in.wav", wav_files.file_of(sections))
    (usual, saved) = (run_command(command), read_file_bytes("a.wav"))
    expect not usual.stderr.contains("longer")

    // The same is heard, whatever the header says of the whole file.
    write_file("in.wav", wav_files.file_of(sections, whole_short_by))
    result = run_command(command)
    expect result.exit_code == usual.exit_code and result.stdout == usual.stdout
    expect read_file_bytes("a.wav") == saved

    past_both = min(sound_short_by, whole_short_by)
    if past_both >= 2 {
      expect result.stderr.lines().size == 1 and result.stderr.starts_with("bats: in.wav: ")
      expect result.stderr.contains(" {past_both} bytes longer than its header says")
      expect result.stderr.contains("too short") == (result.exit_code == 1)
    } else {
      expect result.stderr == usual.stderr
    }
  })
}

type Shortfall = Int where -2000 <= it <= 6000

test "a file is called longer than its header says exactly when it goes on past both ends" (
  notes_size: u8,
  sound_short_by: Shortfall,
  whole_short_by: Shortfall,
) with scenarios {
  set_time_limit(120s)
  check_ends(notes_size, sound_short_by, whole_short_by, "")
}

test "that takes two bytes, and holds with --from and --seconds" with scenarios {
  set_time_limit(120s)
  check_ends(3, each(1, 2, 3), each(1, 2, 3), each("--from 0 --seconds 1", "--from 1"))
}

test "a file's last second has its whole number, however few columns it has" with scenarios {
  set_time_limit(120s)
  with_tool(() => {
    write_file("in.wav", silence(192_000, 9000))
    expect run_command("listen --dial 40 --in in.wav").stdout == steady_strip(40, 1, [], "+- 0+")

    // This is 12.11 s, and test/files.sh has a longer one.
    write_file("in.wav", silence(192_000, 2_325_120))
    expect run_command("listen --dial 40 --in in.wav --from 12").stdout
      == steady_strip(40, 3, [], "+- 12+")
  })
}
