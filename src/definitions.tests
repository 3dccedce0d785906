// What's printed about definitions that disagree or can't be worked out. printed_chains.tests reads
// the chains of drawn ones back.
import server/scenarios { CommandResult, run_command, write_file }
import ./main { expect_withheld, with_tool }
import ./worksheets { first_line, report_text }

test "both chains of a disagreement are shown" {
  expect report_text("unit gal = 4.54609 L\nunit bbl = 42 gal\nx = 3 bbl -> L") == """
    Unit gal is withheld: two chains disagree
      1 gal = 0.003785411784 m^3
        * 231       units:2: unit gal = 231 in^3
        * 0.0254^3  units:1: unit in = 0.0254 m
      1 gal = 0.00454609 m^3
        * 4.54609  sheet:1: unit gal = 4.54609 L
        * 0.001    units:3: unit L = 0.001 m^3

    Also withheld, for resting on the units above: bbl

    x is withheld: it uses the unit bbl, which is withheld
      sheet:3: x = 3 bbl -> L

    """
}

test "a disagreement between files withholds what rests on it, and nothing else" with scenarios {
  with_tool(() => {
    write_file(
      "units",
      """
        unit L = 0.001 m^3
        unit gal = 3.785411784 L
        unit drum = 55 gal
        unit bbl = 42 gal
        """,
    )
    write_file("supplier", "unit gal = 4.54609 L\r\n")
    stdout = """
      Unit gal is withheld: two chains disagree
        1 gal = 0.003785411784 m^3
          * 3.785411784  units:2: unit gal = 3.785411784 L
          * 0.001        units:1: unit L = 0.001 m^3
        1 gal = 0.00454609 m^3
          * 4.54609  supplier:1: unit gal = 4.54609 L
          * 0.001    units:1: unit L = 0.001 m^3

      Also withheld, for resting on the units above: bbl, drum

      oil is withheld: it uses the unit bbl, which is withheld
        -:1: oil = 3 bbl -> L

      water = 0.0200 m^3
        before rounding: 0.02 m^3, give or take 0.000050 m^3
        -:2: water = 20.0 L -> m^3
        1 L = 0.001 m^3
          * 0.001  units:1: unit L = 0.001 m^3

      """
    stderr = "worksheet: withheld 3 units and 1 calculation\n"
    expect run_command("units supplier -", input: "oil = 3 bbl -> L\nwater = 20.0 L -> m^3\n")
      == CommandResult { exit_code: 1, stdout, stderr }
  })
}

test "a chain may disagree with a base unit" {
  expect report_text("unit s = 1/3601 h") == """
    Unit s is withheld: two chains disagree
      1 s = 1 s
        * 1  built in: base s
      1 s = 3600/3601 s (about 0.9997223)
        * (1/3601)  sheet:1: unit s = 1/3601 h
        * 60        units:5: unit h = 60 min
        * 60        units:4: unit min = 60 s

    Also withheld, for resting on the units above: h, min

    """
}

test first_line {
  "unit ft = 12 inch" => "Unit ft is withheld: no unit is named inch"
  "unit a = 2 a"      => "Unit a is withheld: the definitions of a never come to base units"
}

test "each faulty definition is quoted with its reason" with scenarios {
  sheet = """
    unit ft = 12 inch
    unit a = 2 a
    unit R = 5/9 K
    scale X: 0 = 0 m, 1 = 1 m
    scale Y: 0 = 1 K, 5 = 0 K
    x = exact 2 m -> m
    """
  expect_withheld(
    sheet,
    "5 units and 0 calculations",
    """
      Unit ft is withheld: no unit is named inch
        sheet:1: unit ft = 12 inch

      Unit a is withheld: the definitions of a never come to base units
        sheet:2: unit a = 2 a

      Unit R is withheld: K is a temperature scale, and one of its degrees is delta K
        sheet:3: unit R = 5/9 K

      Unit X is withheld: m isn't a temperature scale
        sheet:4: scale X: 0 = 0 m, 1 = 1 m

      Unit Y is withheld: the warmer of its two points must have the higher reading
        sheet:5: scale Y: 0 = 1 K, 5 = 0 K

      x = 2 m exactly
        sheet:6: x = exact 2 m -> m

      """,
  )
}
