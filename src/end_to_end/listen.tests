// Listening to the meadow and to the test tone.
import server/scenarios { CommandResult, run_command, start_command }
import ../main { played_samples, steady_strip, with_tool }
import ../tones

test "a test tone is drawn at its own frequency" with scenarios {
  with_tool(() => {
    result = run_command("listen --dial 40.5 --tone 43.5 --seconds 1")
    expect result.exit_code == 0 and result.stdout.lines().size == 12
    expect result.stdout.contains("   43.5 |################################|\n")
    expect result.stdout.count("#") == 32
  })
}

test "so is one at the top of the highest band" with scenarios {
  axis = "+- 0 s --------------------------- 1 s --------------------------+"
  drawn = steady_strip(120, 64, [(131, "#")], axis)
    + steady_strip(120, 32, [(131, "#")], "+- 2 s --------------------------+")
  with_tool(() => {
    expect run_command("listen --dial 120 --tone 131 --seconds 3")
      == CommandResult { exit_code: 0, stdout: drawn }
  })
}

// One in the band comes out with a height of 5,000, and 70 dB below that is 1.6.
test "a test tone just below the dial is 70 dB down, as README.md says" with scenarios {
  with_tool(() => {
    expect run_command("listen --dial 95.756 --tone 95.672 --seconds 1 -o a.wav").exit_code == 0
    samples = played_samples()
    expect samples.size == 24_000 and tones.peak(samples) <= 2
  })
}

test "the trace is the same for any chunk size, and differs from night to night" with scenarios {
  with_tool(() => {
    usual = run_command("listen --dial 40 --seconds 1")
    expect usual.exit_code == 0
    expect run_command("listen --dial 40 --seconds 1 --chunk 37") == usual
    expect run_command("listen --dial 40 --seconds 1 --chunk 384000") == usual
    expect run_command("listen --dial 40 --seconds 1 --seed 2") != usual
  })
}

// Whether a trace has any mark that's darker than a speck of noise.
fn shows_a_bat(output: Str) -> Bool {
  output.lines().any(line => line.ends_with("|") and line.bytes.any(mark => ":+*#".has(mark)))
}

// On both nights, a bat just below the band is in the middle of a call as a stretch begins.
test "a band with no bat in it shows none, even as listening starts and stops" with scenarios {
  set_time_limit(120s)
  with_tool(() => {
    expect shows_a_bat(run_command("listen --dial 80 --seed 202 --seconds 1").stdout)
    expect not shows_a_bat(run_command("listen --dial 88 --seed 202 --seconds 1").stdout)
    expect not shows_a_bat(run_command("play --seed 170", input: "87\n\n").stdout)
  })
}

test "a reader that goes away ends the tool with 141" with scenarios {
  with_tool(() => {
    process = start_command("listen --dial 40")
    process.close_output()
    expect process.wait_for_exit(1m) == 141
  })
}
