// Tests the command's files and exit codes, by running the real main on a simulated machine. Each
// subject's tests, such as checks.tests, run it with the helpers here.
import server/scenarios { CommandResult, run_command, write_file }

pub fn with_tool(scene: fn()) {
  scenarios.run(main, autostart: false, files: [("units", "unit ft = 0.3048 m\n")], scene)
}

pub fn expect_answers(sheet: Str, answers: Str) {
  with_tool(() => {
    write_file("sheet", sheet)
    expect run_command("sheet") == CommandResult { stdout: answers }
  })
}

pub fn expect_withheld(sheet: Str, counts: Str, stdout: Str) {
  with_tool(() => {
    write_file("sheet", sheet)
    expect run_command("sheet")
      == CommandResult { exit_code: 1, stdout, stderr: "worksheet: withheld {counts}\n" }
  })
}

pub fn expect_unmet(sheet: Str, count: Str, stdout: Str) {
  with_tool(() => {
    write_file("sheet", sheet)
    expect run_command("sheet")
      == CommandResult { exit_code: 4, stdout, stderr: "worksheet: {count} didn't pass\n" }
  })
}

pub fn expect_unreadable(sheet: Str, message: Str) {
  with_tool(() => {
    write_file("sheet", sheet)
    expect run_command("sheet") == CommandResult { exit_code: 2, stderr: "{message}\n" }
  })
}

test "several files make one worksheet" with scenarios {
  with_tool(() => {
    result = run_command("- units", input: "x = 36 ft -> m")
    expect result.stdout.starts_with("x = 11.0 m\n")
      and result.stderr == ""
      and result.exit_code == 0
    expect run_command("units") == CommandResult {}
  })
}

test "the other answers are given when something is withheld" with scenarios {
  with_tool(() => {
    result = run_command("units -", input: "unit ft = 0.3 m\nx = 1 ft -> m\ny = 2 s -> s")
    expect result.exit_code == 1 and result.stdout.contains("\ny = 2 s\n")
    expect result.stderr == "worksheet: withheld 1 unit and 1 calculation\n"
    expect run_command("units -", input: "unit ft = 0.3 m").exit_code == 1
  })
}

test "no answer is given if any of the input can't be read" with scenarios {
  with_tool(() => {
    expect run_command("-", input: "x = 1 m -> m\nunit m 2")
      == CommandResult { exit_code: 2, stderr: "-:2:8: expected `=`\n" }
    expect run_command("units x")
      == CommandResult { exit_code: 2, stderr: "worksheet: \"x\": no such file or folder\n" }

    write_file("latin", [0xb0])
    expect run_command("latin")
      == CommandResult { exit_code: 2, stderr: "worksheet: latin isn't UTF-8 text\n" }
    expect run_command("").exit_code == 2
  })
}

test "a supplier's file whose lines end in CR can still contradict mine" with scenarios {
  with_tool(() => {
    write_file("supplier", "# Our foot\runit ft = 0.3 m\r")
    result = run_command("units supplier -", input: "x = 100.0 ft -> m")
    expect result.stderr == "worksheet: withheld 1 unit and 1 calculation\n"
    expect result.stdout.contains("supplier:2: unit ft = 0.3 m\n") and result.exit_code == 1
  })
}

test "one check that fails or is undecided exits with 4, unless anything is withheld"
    with scenarios {
  sheet = "x = 5 m +- 1\ncheck x <= {each("3", "5")} m\ncheck x <= 6 m\n"
  with_tool(() => {
    expect run_command("-", input: sheet).exit_code == 4
    expect run_command("-", input: sheet + "unit m = 2 m").exit_code == 1
    expect run_command("-", input: sheet + "unit ft = 1 yd").exit_code == 1
    expect run_command("-", input: sheet + "y = z").exit_code == 1
  })
}
