// Tests the command's files and exit codes, by running the real main on a simulated machine. Each
// subject's tests, such as checks.tests, run it with the helpers here.
import server/scenarios { CommandResult, run_command, write_file }

pub fn with_tool(scene: fn()) {
  scenarios.run(main, autostart: false, files: [("units", "unit ft = 0.3048 m\n")], scene)
}

pub fn expect_answers(sheet: Str, answers: Str) {
  with_tool(() => {
    write_file("sheet", sheet)
    expect run_command("sheet") == CommandResult { stdout: answers }
  })
}

pub fn expect_withheld(sheet: Str, counts: Str, stdout: Str) {
  with_tool(() => {
    write_file("sheet", sheet)
    expect run_command("sheet")
      == CommandResult { exit_code: 1, stdout, stderr: "worksheet: withheld {counts}\n" }
  })
}

pub fn expect_unmet(sheet: Str, count: Str, stdout: Str) {
  with_tool(() => {
    write_file("sheet", sheet)
    expect run_command("sheet")
      == CommandResult { exit_code: 4, stdout, stderr: "worksheet: {count} didn't pass\n" }
  })
}

pub fn expect_unreadable(sheet: Str, message: Str) {
  with_tool(() => {
    write_file("sheet", sheet)
    expect run_command("sheet") == CommandResult { exit_code: 2, stderr: "{message}\n" }
  })
}

test "several files make one worksheet" with scenarios {
  with_tool(() => {
    result = run_command("- units", input: "x = 36 ft -> m")
    expect result.stdout.starts_with("x = 11.0 m\n")
      and result.stderr == ""
      and result.exit_code == 0
    expect run_command("units") == CommandResult {}
  })
}

test "the other answers are given when something is withheld" with scenarios {
  with_tool(() => {
    result = run_command("units -", input: "unit ft = 0.3 m\nx = 1 ft -> m\ny = 2 s -> s")
    expect result.exit_code == 1 and result.stdout.contains("\ny = 2 s\n")
    expect result.stderr == "worksheet: withheld 1 unit and 1 calculation\n"
    expect run_command("units -", input: "unit ft = 0.3 m").exit_code == 1
  })
}

test "no answer is given if any of the input can't be read" with scenarios {
  with_tool(() => {
    expect run_command("-", input: "x = 1 m -> m\nunit m 2")
      == CommandResult { exit_code: 2, stderr: "-:2:8: expected `=`\n" }
    expect run_command("units x")
      == CommandResult { exit_code: 2, stderr: "worksheet: \"x\": no such file or folder\n" }

    write_file("latin", [0xb0])
    expect run_command("latin")
      == CommandResult { exit_code: 2, stderr: "worksheet: latin isn't UTF-8 text\n" }
    expect run_command("").exit_code == 2
  })
}

test "a supplier's file whose lines end in CR can still contradict mine" with scenarios {
  with_tool(() => {
    write_file("supplier", "# Our foot\runit ft = 0.3 m\r")
    result = run_command("units supplier -", input: "x = 100.0 ft -> m")
    expect result.stderr == "worksheet: withheld 1 unit and 1 calculation\n"
    expect result.stdout.contains("supplier:2: unit ft = 0.3 m\n") and result.exit_code == 1
  })
}

test "a supplier's gallon with unit forgotten is withheld, and mine keeps its size" with scenarios {
  with_tool(() => {
    write_file("units", "unit L = 0.001 m^3\nunit gal = 3.785411784 L\n")
    write_file("supplier", "gal = 4.54609 L\n")
    write_file("sheet", "x = 100.0 gal -> L\n")
    stdout = """
      gal is withheld: a unit has this name and dimension; rename it, or write unit before it if it's a definition
        supplier:1: gal = 4.54609 L

      x = 378.5 L
        before rounding: 378.5411784 L, give or take 0.19 L
        sheet:1: x = 100.0 gal -> L
        1 gal = 0.003785411784 m^3
          * 3.785411784  units:2: unit gal = 3.785411784 L
          * 0.001        units:1: unit L = 0.001 m^3
        1 L = 0.001 m^3
          * 0.001  units:1: unit L = 0.001 m^3

      """
    stderr = "worksheet: withheld 0 units and 1 calculation\n"
    expect run_command("units supplier sheet") == CommandResult { exit_code: 1, stdout, stderr }
  })
}

test "no calculation passes for a unit of any kind, even one defined below it" with scenarios {
  sheet = """
    h = 2.0 s
    twice = 2 * h -> s
    kg = 3.0 kg -> kg
    m = 2.0 m -> s
    USD = exact 5 USD
    degC = 5 delta K
    unit h = 3600 s
    base USD
    scale degC: 0 = 273.15 K, 100 = 373.15 K
    """
  expect_withheld(
    sheet,
    "0 units and 6 calculations",
    """
      h is withheld: a unit has this name and dimension; rename it, or write unit before it if it's a definition
        sheet:1: h = 2.0 s

      twice is withheld: it uses h, which is withheld
        sheet:2: twice = 2 * h -> s

      kg is withheld: a unit has this name and dimension; rename it, or write unit before it if it's a definition
        sheet:3: kg = 3.0 kg -> kg

      m is withheld: a unit has this name and dimension; rename it, or write unit before it if it's a definition
        sheet:4: m = 2.0 m -> s

      USD is withheld: a unit has this name and dimension; rename it, or write unit before it if it's a definition
        sheet:5: USD = exact 5 USD

      degC is withheld: a unit has this name and dimension; rename it, or write unit before it if it's a definition
        sheet:6: degC = 5 delta K

      """,
  )
}

test "a unit's name is free for a calculation of another dimension" with scenarios {
  sheet = """
    unit h = 3600 s
    unit g = 0.001 kg
    m = 3.00 kg
    h = 2.00 m
    g = 9.81 m/s^2
    energy = m * g * h -> kg*m^2/s^2
    """
  expect_answers(sheet, """
    energy = 58.9 kg*m^2/s^2
      before rounding: 58.86 kg*m^2/s^2, give or take 0.28 kg*m^2/s^2
      sheet:3: m = 3.00 kg
      sheet:4: h = 2.00 m
      sheet:5: g = 9.81 m/s^2
      sheet:6: energy = m * g * h -> kg*m^2/s^2

    """)
}

test "a withheld unit's name is free, and a bad formula or name keeps its reason" with scenarios {
  sheet = """
    unit ft = 0.3048 m
    unit ft = 0.3 m
    ft = 2.0 m -> m
    kg = 1 kg + 1 s
    s = 2.0 m
    s = 2.0 s
    """
  expect_withheld(
    sheet,
    "1 unit and 2 calculations",
    """
      Unit ft is withheld: two chains disagree
        1 ft = 0.3048 m
          * 0.3048  sheet:1: unit ft = 0.3048 m
        1 ft = 0.3 m
          * 0.3  sheet:2: unit ft = 0.3 m

      ft = 2.0 m
        before rounding: 2 m, give or take 0.050 m
        sheet:3: ft = 2.0 m -> m

      kg is withheld: can't add s to kg
        sheet:4: kg = 1 kg + 1 s

      s is withheld: a calculation above it is also named s
        sheet:6: s = 2.0 s

      """,
  )
}

test "one check that fails or is undecided exits with 4, unless anything is withheld"
    with scenarios {
  sheet = "x = 5 m +- 1\ncheck x <= {each("3", "5")} m\ncheck x <= 6 m\n"
  with_tool(() => {
    expect run_command("-", input: sheet).exit_code == 4
    expect run_command("-", input: sheet + "unit m = 2 m").exit_code == 1
    expect run_command("-", input: sheet + "unit ft = 1 yd").exit_code == 1
    expect run_command("-", input: sheet + "y = z").exit_code == 1
  })
}

test "an accent may be typed as a code of its own, and is quoted as it was typed" with scenarios {
  sheet = """
    unit \u{c5} = 1e-10 m
    x = 5 A\u{30a} -> m
    dure\u{301}e = exact 3 s
    y = 2 * dur\u{e9}e -> s
    """
  expect_answers(sheet, """
    x = 5e-10 m
      before rounding: 5e-10 m, give or take 5.0e-11 m
      sheet:2: x = 5 A\u{30a} -> m
      1 A\u{30a} = 1e-10 m
        * (1e-10)  sheet:1: unit \u{c5} = 1e-10 m

    y = 6 s exactly
      sheet:3: dure\u{301}e = exact 3 s
      sheet:4: y = 2 * dur\u{e9}e -> s

    """)
}

test "the micro sign and mu are one unit in a tolerance's brackets" with scenarios {
  with_tool(() => {
    write_file("sheet", "unit \u{b5}m = 1e-6 m\nx = 25 [+2 \u{b5}m, -1 \u{3bc}m] -> m\n")
    result = run_command("sheet")
    expect result.stderr == "" and result.stdout.starts_with("x = 0.000025 m\n")
  })
}

test "a running total shows the rate of every row so far" with scenarios {
  sheet = """
    base USD
    t0 = exact 0 USD
    unit EUR1 = 1.0001 USD
    t1 = t0 + exact 25 EUR1 -> USD
    unit EUR2 = 1.0002 USD
    t2 = t1 + exact 25 EUR2 -> USD
    """
  expect_answers(sheet, """
    t1 = 25.0025 USD exactly
      sheet:2: t0 = exact 0 USD
      sheet:4: t1 = t0 + exact 25 EUR1 -> USD
      1 EUR1 = 1.0001 USD
        * 1.0001  sheet:3: unit EUR1 = 1.0001 USD

    t2 = 50.0075 USD exactly
      sheet:4: t1 = t0 + exact 25 EUR1 -> USD
      sheet:6: t2 = t1 + exact 25 EUR2 -> USD
      1 EUR1 = 1.0001 USD
        * 1.0001  sheet:3: unit EUR1 = 1.0001 USD
      1 EUR2 = 1.0002 USD
        * 1.0002  sheet:5: unit EUR2 = 1.0002 USD

    """)
}
