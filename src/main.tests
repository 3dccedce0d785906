// These tests run the real main on a simulated machine.
import server/scenarios { CommandResult, run_command, write_file }

fn with_tool(scene: fn()) {
  scenarios.run(main, autostart: false, files: [("units", "unit ft = 0.3048 m\n")], scene)
}

test "several files make one worksheet" with scenarios {
  with_tool(() => {
    result = run_command("- units", input: "x = 36 ft -> m")
    expect result.stdout.starts_with("x = 11.0 m\n")
      and result.stderr == ""
      and result.exit_code == 0
    expect run_command("units") == CommandResult {}
  })
}

test "the other answers are given when something is withheld" with scenarios {
  with_tool(() => {
    result = run_command("units -", input: "unit ft = 0.3 m\nx = 1 ft -> m\ny = 2 s -> s")
    expect result.exit_code == 1 and result.stdout.contains("\ny = 2 s\n")
    expect result.stderr == "worksheet: withheld 1 unit and 1 calculation\n"
    expect run_command("units -", input: "unit ft = 0.3 m").exit_code == 1
  })
}

test "no answer is given if any of the input can't be read" with scenarios {
  with_tool(() => {
    expect run_command("-", input: "x = 1 m -> m\nunit m 2")
      == CommandResult { exit_code: 2, stderr: "-:2:8: expected `=`\n" }
    expect run_command("units x")
      == CommandResult { exit_code: 2, stderr: "worksheet: \"x\": no such file or folder\n" }

    write_file("latin", [0xb0])
    expect run_command("latin")
      == CommandResult { exit_code: 2, stderr: "worksheet: latin isn't UTF-8 text\n" }
    expect run_command("").exit_code == 2
  })
}
