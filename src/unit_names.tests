// Calculations that are named like units.
import random
import server/scenarios { CommandResult, run_command, write_file }
import ./main { expect_answers, expect_withheld, with_tool }
import ./worksheets { first_line, last_reason, report_blocks }
import ./world { Additions, World }

test "a supplier's gallon with unit forgotten is withheld, and mine keeps its size" with scenarios {
  with_tool(() => {
    write_file("units", "unit L = 0.001 m^3\nunit gal = 3.785411784 L\n")
    write_file("supplier", "gal = 4.54609 L\n")
    write_file("sheet", "x = 100.0 gal -> L\n")
    stdout = """
      gal is withheld: a unit has this name and dimension; rename it, or write unit before it if it's a definition
        supplier:1: gal = 4.54609 L

      x = 378.5 L
        before rounding: 378.5411784 L, give or take 0.19 L
        sheet:1: x = 100.0 gal -> L
        1 gal = 0.003785411784 m^3
          * 3.785411784  units:2: unit gal = 3.785411784 L
          * 0.001        units:1: unit L = 0.001 m^3
        1 L = 0.001 m^3
          * 0.001  units:1: unit L = 0.001 m^3

      """
    stderr = "worksheet: withheld 0 units and 1 calculation\n"
    expect run_command("units supplier sheet") == CommandResult { exit_code: 1, stdout, stderr }
  })
}

test "no calculation passes for a unit of any kind, even one defined below it" with scenarios {
  sheet = """
    h = 2.0 s
    twice = 2 * h -> s
    kg = 3.0 kg -> kg
    m = 2.0 m -> s
    USD = exact 5 USD
    degC = 5 delta K
    unit h = 3600 s
    base USD
    scale degC: 0 = 273.15 K, 100 = 373.15 K
    """
  expect_withheld(
    sheet,
    "0 units and 6 calculations",
    """
      h is withheld: a unit has this name and dimension; rename it, or write unit before it if it's a definition
        sheet:1: h = 2.0 s

      twice is withheld: it uses h, which is withheld
        sheet:2: twice = 2 * h -> s

      kg is withheld: a unit has this name and dimension; rename it, or write unit before it if it's a definition
        sheet:3: kg = 3.0 kg -> kg

      m is withheld: a unit has this name and dimension; rename it, or write unit before it if it's a definition
        sheet:4: m = 2.0 m -> s

      USD is withheld: a unit has this name and dimension; rename it, or write unit before it if it's a definition
        sheet:5: USD = exact 5 USD

      degC is withheld: a unit has this name and dimension; rename it, or write unit before it if it's a definition
        sheet:6: degC = 5 delta K

      """,
  )
}

test "a unit's name is free for a calculation of another dimension" with scenarios {
  sheet = """
    unit h = 3600 s
    unit g = 0.001 kg
    m = 3.00 kg
    h = 2.00 m
    g = 9.81 m/s^2
    energy = m * g * h -> kg*m^2/s^2
    """
  expect_answers(sheet, """
    energy = 58.9 kg*m^2/s^2
      before rounding: 58.86 kg*m^2/s^2, give or take 0.28 kg*m^2/s^2
      sheet:3: m = 3.00 kg
      sheet:4: h = 2.00 m
      sheet:5: g = 9.81 m/s^2
      sheet:6: energy = m * g * h -> kg*m^2/s^2

    """)
}

test "a withheld unit's name is free, and a bad formula or name keeps its reason" with scenarios {
  sheet = """
    unit ft = 0.3048 m
    unit ft = 0.3 m
    ft = 2.0 m -> m
    kg = 1 kg + 1 s
    s = 2.0 m
    s = 2.0 s
    """
  expect_withheld(
    sheet,
    "1 unit and 2 calculations",
    """
      Unit ft is withheld: two chains disagree
        1 ft = 0.3048 m
          * 0.3048  sheet:1: unit ft = 0.3048 m
        1 ft = 0.3 m
          * 0.3  sheet:2: unit ft = 0.3 m

      ft = 2.0 m
        before rounding: 2 m, give or take 0.050 m
        sheet:3: ft = 2.0 m -> m

      kg is withheld: can't add s to kg
        sheet:4: kg = 1 kg + 1 s

      s is withheld: a calculation above it is also named s
        sheet:6: s = 2.0 s

      """,
  )
}

const passes_for_unit = "is withheld: a unit has this name and dimension; rename it, or write unit before it if it's a definition"

// The first line of what's said about each calculation.
fn headlines(drawn: World, sheet: Str) -> List<Text> {
  report_blocks(drawn, sheet)
    .filter(block => block.contains("  sheet:"))
    .map(block => "{block.cut('\n').0}")
}

test "a name matters just if a usable unit has both it and the calculation's dimension" (
  additions: Additions,
  seed: u64,
) {
  var rng = random.new(seed)
  drawn = World(additions, edit rng)
  doubtful = drawn.doubtful_names()
  for named in drawn.units {
    name = named.text()
    alike = drawn.any_product(edit rng).padded_to(named.bases)
    unit = [named, alike, drawn.any_product(edit rng), drawn.any_scale(edit rng)][rng.below(4)]
    request = ["", " -> {unit.text()}", " -> {name}", " -> cd", " -> unknown"][rng.below(5)]

    // The last line uses the unit itself, so its answer is the same whatever NAME is.
    sheet = """
      NAME = 9e15{unit.suffix()}{request}
      user = NAME -> {unit.text()}
      plain = 9e15 {name} -> {name}
      """
    with_free_name = headlines(drawn, sheet).map(line => line.replace("NAME", name))
    found = headlines(drawn, sheet.replace("NAME", name))

    is_usable = not doubtful.has(name) and unit.terms.all(((term, _)) => not doubtful.has(term))
    if is_usable and unit.bases == named.bases {
      expect found
        == ["{name} {passes_for_unit}", "user is withheld: it uses {name}, which is withheld"]
          + with_free_name.last_items(1)
    } else {
      expect found == with_free_name
    }
  }
}

test "spaces or parentheses say whether a name is the calculation or the unit" with scenarios {
  sheet = """
    unit d = 86400 s
    d = exact 4 kg
    a = exact 100 m/d -> m/d
    b = exact 100 m / d -> m/kg
    c = exact 86400 (m/d) -> m/s
    e = exact 5 (m/s)*d
    f = exact 1 d -> s
    """
  expect_withheld(
    sheet,
    "0 units and 2 calculations",
    """
      a is withheld: d is a calculation, so put spaces around it, or write (m/d) if that's a unit
        sheet:3: a = exact 100 m/d -> m/d

      b = 25 m/kg exactly
        sheet:2: d = exact 4 kg
        sheet:4: b = exact 100 m / d -> m/kg

      c = 1 m/s exactly
        sheet:5: c = exact 86400 (m/d) -> m/s
        1 (m/d) = 1/86400 m/s (about 0.00001157407)
          / 86400  sheet:1: unit d = 86400 s

      e is withheld: d is a calculation, so put spaces around it, or write ((m/s)*d) if that's a unit
        sheet:6: e = exact 5 (m/s)*d

      f = 86400 s exactly
        sheet:7: f = exact 1 d -> s
        1 d = 86400 s
          * 86400  sheet:1: unit d = 86400 s

      """,
  )
}

test last_reason {
  "h = 2 m\nx = 5 L/h"       => "h is a calculation, so put spaces around it, or write (L/h) if that's a unit"
  "h = 2 m\nx = 5 delta K/h" => "h is a calculation, so put spaces around it, or write delta (K/h) if that's a unit"
}

expect last_reason("h = 2 m\nx = 5 delta(K/s)*h")
  .ends_with("write delta ((K/s)*h) if that's a unit")

test "the unit that's advised for an ambiguous one is accepted, and is the same unit" {
  unit = each("", "delta", "delta ", "delta\t ") + each("(K/s)*h", "(K)/h", "(K/s)^2/(s*h)")
  reason = last_reason("h = 2 m\nx = exact 5 {unit}")
  advised =
    reason.cut_text("or write ").1?.strip_suffix(" if that's a unit") else panic("no advice")
  expect first_line("h = 2 m\nx = exact 5 {advised} -> {unit}").starts_with("x = 5 ")
}
