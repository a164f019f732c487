// These tests run the real main on a simulated machine.
import server/scenarios { CommandResult, run_command }

fn with_tool(scene: fn()) {
  scenarios.run(main, autostart: false, files: [("night.raw", "12345678")], scene)
}

test "it reads a file or standard input" with scenarios {
  with_tool(() => {
    expect run_command("night.raw") == CommandResult { stdout: "2 samples\n" }
    expect run_command("-", input: "1234") == CommandResult { stdout: "1 samples\n" }
  })
}

test "it refuses a recording that's missing or empty" with scenarios {
  with_tool(() => {
    expect run_command("x")
      == CommandResult { exit_code: 2, stderr: "aircheck: \"x\": no such file or folder\n" }
    expect run_command("-")
      == CommandResult { exit_code: 2, stderr: "aircheck: the recording is empty\n" }
  })
}

test "a recording that's cut off is reported on, and then flagged" with scenarios {
  with_tool(() => {
    outcome = run_command("-", input: "12345")
    expect outcome.exit_code == 2 and outcome.stdout == "1 samples\n"
    expect outcome.stderr.contains("ends in the middle of a sample")
  })
}
