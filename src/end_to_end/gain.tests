// Listening with --gain.
import server/scenarios { CommandResult, read_file_bytes, run_command, write_file }
import ../main { played_samples, steady_strip, with_tool }
import ../tones
import ../wav_files

test "a gain of 1 changes nothing in the meadow, and others turn up each sample" with scenarios {
  set_time_limit(120s)
  with_tool(() => {
    command = "listen --dial 41 --seed 3 --seconds 1 -o a.wav"
    usual = run_command(command)
    (saved, audio) = (read_file_bytes("a.wav"), played_samples())
    expect run_command("{command} --gain 1") == usual and read_file_bytes("a.wav") == saved

    louder = run_command("{command} --gain 5")
    expect louder.exit_code == 0 and louder.stdout.count("#") > usual.stdout.count("#")
    expect louder.stdout.size == usual.stdout.size and played_samples().size == audio.size
    for n, sample in played_samples() { expect (sample - 5 * Int(audio[n])).abs() <= 2 }
  })
}

test "the gain darkens the test tone's marks" with scenarios {
  (gain, mark) = each((1, "*"), (2, "#"))
  drawn = steady_strip(40, 32, [(43, mark), (44, mark)], "+- 0 s --------------------------+")
  with_tool(() => {
    expect run_command("listen --dial 40 --tone 43.5 --seconds 1 --gain {gain}")
      == CommandResult { exit_code: 0, stdout: drawn }
  })
}

test "a faint tone leaves no mark until it's turned up" with scenarios {
  (gain, height, marks) = each((1, 30.0, "  "), (8, 240.0, "::"))
  with_tool(() => {
    write_file("in.wav", wav_files.plain(384_000, tones.cosine(45_000, 60.0, 38_400)))
    result = run_command("listen --dial 40 --in in.wav --gain {gain} -o a.wav")
    expect result.exit_code == 0 and result.stdout.contains("     45 |{marks}|\n")
    expect (tones.measure(played_samples(), 5000, 0, 2216).0 - height).abs() <= 1.0
  })
}

test "a tone just above the band leaves none, even at the most gain" with scenarios {
  blank = steady_strip(40, 32, [], "+- 0 s --------------------------+")
  with_tool(() => {
    expect run_command("listen --dial 40 --tone 52 --seconds 1 --gain 8")
      == CommandResult { exit_code: 0, stdout: blank }
  })
}

test "the gain goes with --in, --from, --chunk and --out" with scenarios {
  set_time_limit(120s)
  with_tool(() => {
    expect run_command("record --tone 61.1 --seconds 3 --out tone.wav")
      == CommandResult { exit_code: 0 }
    filled = [(60, ":"), (61, "#"), (62, "+"), (63, ".")]
    drawn = steady_strip(55, 31, filled, "+- 2 s -------------------------+")
    expect run_command("listen --dial 55 --in tone.wav --from 2 --gain 3 --chunk 1000 --out a.wav")
      == CommandResult { exit_code: 0, stdout: drawn }
    audio = played_samples()
    expect audio.size == 23_816
    expect (tones.measure(audio, 6100, 0, audio.size).0 - 15_000.0).abs() <= 150.0
  })
}

test "a tone that's turned up past the limit is drawn with no overtones" with scenarios {
  set_time_limit(120s)
  with_tool(() => {
    axis = "+- 0 s --------------------------+"
    expect run_command("listen --dial 40 --tone 43 --seconds 1 --gain 8")
      == CommandResult { exit_code: 0, stdout: steady_strip(40, 32, [(43, "#")], axis) }
    expect run_command("listen --dial 60 --tone 61 --seconds 1 --gain 7")
      == CommandResult { exit_code: 0, stdout: steady_strip(60, 32, [(61, "#")], axis) }
    expect run_command("listen --dial 70 --tone 74.55 --seconds 1 --gain 8") == CommandResult {
      exit_code: 0,
      stdout: steady_strip(70, 32, [(73, ":"), (74, "#"), (75, "#"), (76, ":")], axis),
    }
  })
}

test "so is one in a file, though its saved audio is held at the limit" with scenarios {
  set_time_limit(120s)
  with_tool(() => {
    expect run_command("record --tone 73.5 --seconds 12 --out tone.wav")
      == CommandResult { exit_code: 0 }
    axis = "+- 10 s -------------------------- 11 s ------------------------+"
    expect run_command("listen --dial 70 --in tone.wav --from 10 --gain 8 --chunk 7 --out a.wav")
      == CommandResult { exit_code: 0, stdout: steady_strip(70, 63, [(73, "#"), (74, "#")], axis) }
    audio = played_samples()
    expect audio.size == 47_816 and audio.min() == -32_768 and audio.max() == 32_767
    expect run_command("listen --dial 70 --in tone.wav --gain 9")
      == CommandResult { exit_code: 2, stderr: "bats: --gain must be 1 to 8 (see --help)\n" }
  })
}

test "the help describes the gain" with scenarios {
  with_tool(() => {
    expect run_command("listen --help").stdout
      .lines()
      .any(line => line.contains("--gain N") and line.ends_with("(1 to 8) (1 by default)"))
  })
}
