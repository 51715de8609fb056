// These tests run the real main on a simulated machine.
import server/scenarios { CommandResult, run_command, start_command }

fn with_tool(scene: fn()) { scenarios.run(main, autostart: false, scene) }

test "a test tone is drawn at its own frequency" with scenarios {
  with_tool(() => {
    result = run_command("listen --dial 40.5 --tone 43.5 --seconds 1")
    expect result.exit_code == 0 and result.stdout.lines().size == 12
    expect result.stdout.contains("   43.5 |################################|\n")
    expect result.stdout.count("#") == 32
  })
}

test "the trace is the same for any chunk size, and differs from night to night" with scenarios {
  with_tool(() => {
    usual = run_command("listen --dial 40 --seconds 1")
    expect usual.exit_code == 0
    expect run_command("listen --dial 40 --seconds 1 --chunk 37") == usual
    expect run_command("listen --dial 40 --seconds 1 --chunk 384000") == usual
    expect run_command("listen --dial 40 --seconds 1 --seed 2") != usual
  })
}

test "a number that's out of range is refused, and its option is named" with scenarios {
  (option, value) = each(
    ("--dial", "14.999"),
    ("--dial", "120.001"),
    ("--dial", "40.0001"),
    ("--dial", "bat"),
    ("--tone", "192"),
    ("--tone", "-1"),
    ("--seconds", "0"),
    ("--seconds", "86401"),
    ("--chunk", "0"),
  )
  with_tool(() => {
    dial = if option == "--dial" { "" } else { "--dial 40" }
    result = run_command("listen {option} {value} {dial}")
    expect result.exit_code == 2 and result.stdout == "" and result.stderr.contains(option)
  })
}

test "a reader that goes away ends the tool with 141" with scenarios {
  with_tool(() => {
    process = start_command("listen --dial 40")
    process.close_output()
    expect process.wait_for_exit(1m) == 141
  })
}
