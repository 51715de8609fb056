// Listening to a file with --in.
import server/scenarios { CommandResult, read_file_bytes, run_command, write_file }
import ../main { played, steady_strip, with_tool }
import ../tones
import ../wav_files { silence }

test "a recorded tone is heard whole or in part, and is never overwritten" with scenarios {
  set_time_limit(120s)
  with_tool(() => {
    expect run_command("record --tone 43 --seconds 3 --out tone.wav")
      == CommandResult { exit_code: 0 }
    saved = read_file_bytes("tone.wav") else panic("it was saved")
    expect saved.size == 44 + 2 * 1_152_000
    expect run_command("listen --dial 40 --in tone.wav --out ./tone.wav")
      == CommandResult { exit_code: 2, stderr: "bats: --out can't be the --in file (see --help)\n" }

    axis = "+- 0 s --------------------------- 1 s --------------------------+"
    whole_tone = steady_strip(40, 64, [(43, "#")], axis)
      + steady_strip(40, 31, [(43, "#")], "+- 2 s -------------------------+")
    expect run_command("listen --dial 40 --in tone.wav")
      == CommandResult { exit_code: 0, stdout: whole_tone }

    second_of_tone = steady_strip(35, 32, [(43, "#")], "+- 1 s --------------------------+")
    expect run_command("listen --dial 35 --in tone.wav --from 1 --seconds 1 --chunk 7")
      == CommandResult { exit_code: 0, stdout: second_of_tone }
    expect read_file_bytes("tone.wav") == saved
  })
}

const feeding_buzz = """
       52 |  +   +++++++++++++++++       +  *   *  *   *  *.  *  *   *  *  |
       51 |  +   ++++++++++*++++++    .  +  +   *  +.  *  *   *  *   *  *  |
       50 |  +   ++++++++*+*++++++.      *  *   *  *   *  *:  *  *   *  *  |
       49 |  +   *+*++*++***++++++       * .*.  *  *   *  *+ .*  *   *  *  |
       48 |  +   +****+**+***+++++       +  *   *  *   *  +*  *  *   *  *  |
       47 |  *   ++++**+*******+++ .     *  *.  *  *   *  :*  *. #   *  *  |
       46 |  +   ****************+       * .*:  #  *:  #   #  #  *   #  #+ |
       45 |  * . ****************+       #  #*  #  #:  #   #  #  #   #  *# |
       44 |  :   :++++++**********       + .:+  +  +:  +   +  +  +   +  .+ |
       43 |.     .    .  ..::+****       .      .  .   .   .     .    .. . |
       42 |        .          .:++      .  .                               |
      kHz +- 2 s --------------------------- 3 s --------------------------+

  """

test "part of a recorded night is heard just as it was live" with scenarios {
  set_time_limit(120s)
  with_tool(() => {
    expect run_command("record --seed 3 --seconds 5 --out night.wav")
      == CommandResult { exit_code: 0 }
    expect read_file_bytes("night.wav")?.size == 44 + 2 * 1_920_000
    expect run_command("listen --dial 41 --in night.wav --from 2 --seconds 2 --out heard.wav")
      == CommandResult { exit_code: 0, stdout: feeding_buzz }
    expect run_command("listen --dial 41 --seed 3 --seconds 4 --out a.wav").exit_code == 0
    heard = read_file_bytes("heard.wav") else panic("it was saved")
    expect heard.load_le32(40) == 96_000 and heard[44..] == played()[96_000..]

    expect run_command("listen --dial 41 --in night.wav --from 5 --out heard.wav")
      == CommandResult {
        exit_code: 1,
        stderr: "bats: night.wav: the recording is too short, and there's no audio to hear\n",
      }

    expect read_file_bytes("heard.wav") == heard
    expect run_command("listen --dial 41 --in heard.wav") == CommandResult {
      exit_code: 1,
      stderr: "bats: heard.wav: it has 24000 samples a second, and only 192000, 256000 and 384000 work\n",
    }
  })
}

test "a file's audio is 184 samples shorter than it is, and only whole columns are drawn"
    with scenarios {
  set_time_limit(120s)
  (rate, size, samples, columns) = each(
    (384_000, 2960, 1, 0),
    (256_000, 1974, 1, 0),
    (192_000, 1480, 1, 0),
    (384_000, 14_943, 749, 0),
    (256_000, 9963, 750, 1),
    (192_000, 49_487, 6001, 8),
  )
  with_tool(() => {
    write_file("in.wav", silence(u32(rate), size))
    result = run_command("listen --dial 40 --in in.wav --seconds 86400 -o a.wav")
    expect result.exit_code == 0 and played().size == 2 * samples
    expect read_file_bytes("a.wav")?.size == 44 + 2 * samples
    expect if columns == 0 {
      result.stdout == ""
    } else {
      result.stdout.starts_with("     51 |{" ".repeat(columns)}|\n")
    }
  })
}

test "a file's last second has its whole number, however few columns it has" with scenarios {
  set_time_limit(120s)
  with_tool(() => {
    write_file("in.wav", silence(192_000, 9000))
    expect run_command("listen --dial 40 --in in.wav").stdout == steady_strip(40, 1, [], "+- 0+")

    // This is 12.11 s, and test/files.sh has a longer one.
    write_file("in.wav", silence(192_000, 2_325_120))
    expect run_command("listen --dial 40 --in in.wav --from 12").stdout
      == steady_strip(40, 3, [], "+- 12+")
  })
}

test "a file that's longer than its header says is heard that far, and the rest is reported"
    with scenarios {
  set_time_limit(120s)
  with_tool(() => {
    write_file("a.wav", silence(384_000, 384_000))
    first_second = run_command("listen --dial 40 --in a.wav").stdout
    write_file("a.wav", silence(384_000, 1_152_000, short_by: 1_536_000))
    expect run_command("listen --dial 40 --in a.wav") == CommandResult {
      exit_code: 0,
      stdout: first_second,
      stderr: "bats: a.wav: it's 1536000 bytes longer than its header says, and those aren't heard\n",
    }
  })
}

test "so is the sound after a header that says there's none" with scenarios {
  set_time_limit(120s)
  with_tool(() => {
    write_file("a.wav", silence(384_000, 1_152_000, short_by: 2_304_000))
    expect run_command("listen --dial 40 --in a.wav") == CommandResult {
      exit_code: 1,
      stderr: "bats: a.wav: the recording is too short, and there's no audio to hear, but "
        + "it's 2304000 bytes longer than its header says, and those aren't heard\n",
    }
  })
}

// The header of a file with 6,000 bytes of sound puts the sound's end and the whole file's this far
// before the real end, or after it if that's negative.
fn check_ends(notes_size: u8, sound_short_by: Int, whole_short_by: Int, options: Str) {
  sections = [
    wav_files.section("fmt ", wav_files.format(192_000)),
    wav_files.section("LIST", List.filled(notes_size, u8(1))),
    wav_files.sound(tones.cosine(86_000, 1000.0, 3000), sound_short_by),
  ]
  with_tool(() => {
    command = "listen --dial 40 --in in.wav {options} -o a.wav"
    write_file("in.wav", wav_files.file_of(sections))
    (usual, saved) = (run_command(command), read_file_bytes("a.wav"))
    expect not usual.stderr.contains("longer")

    // The same is heard, whatever the header says of the whole file.
    write_file("in.wav", wav_files.file_of(sections, whole_short_by))
    result = run_command(command)
    expect result.exit_code == usual.exit_code and result.stdout == usual.stdout
    expect read_file_bytes("a.wav") == saved

    past_both = min(sound_short_by, whole_short_by)
    if past_both >= 2 {
      expect result.stderr.lines().size == 1 and result.stderr.starts_with("bats: in.wav: ")
      expect result.stderr.contains(" {past_both} bytes longer than its header says")
      expect result.stderr.contains("too short") == (result.exit_code == 1)
    } else {
      expect result.stderr == usual.stderr
    }
  })
}

type Shortfall = Int where -2000 <= it <= 6000

test "a file is called longer than its header says exactly when it goes on past both ends" (
  notes_size: u8,
  sound_short_by: Shortfall,
  whole_short_by: Shortfall,
) with scenarios {
  set_time_limit(120s)
  check_ends(notes_size, sound_short_by, whole_short_by, "")
}

test "that takes two bytes, and holds with --from and --seconds" with scenarios {
  set_time_limit(120s)
  check_ends(3, each(1, 2, 3), each(1, 2, 3), each("--from 0 --seconds 1", "--from 1"))
}
