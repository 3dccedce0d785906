// The worksheets in examples/, and what README.md shows of them.
import server/scenarios { run_command, write_file }
import ./main { with_tool }
import ./worksheets { report_of }

const example_units: [u8] = embed "../examples/units.txt"
const example_sheet: [u8] = embed "../examples/pump.txt"
const example_checks: [u8] = embed "../examples/fit.txt"

fn headlines_with_example_units(text: Str) -> List<Text> {
  report = report_of(text, example_units.utf8_lossy())
  report.text.split_text("\n\n").map(block => "{block.cut('\n').0}")
}

expect headlines_with_example_units(example_sheet.utf8_lossy())
  == ["volume = 5.7e3 L", "rise = 26.5 delta degC", "heat = 87 kW"]

expect headlines_with_example_units(example_checks.utf8_lossy())
  == ["check gap >= 0.01 mm: passes", "check gap <= 0.06 mm: passes"]

// The right-hand sides are the factors in NIST Special Publication 811.
test headlines_with_example_units {
  "x = exact 1 mi -> km"                   => ["x = 1.609344 km exactly"]
  "x = exact 1 lbf -> N"                   => ["x = 4.4482216152605 N exactly"]
  "x = exact 1 Btu/(lb*degF) -> kJ/(kg*K)" => ["x = 4.1868 kJ/(kg*K) exactly"]
  "x = 1.000000 psi -> kPa"                => ["x = 6.894757 kPa"]
  "x = 1.000000 bbl -> L"                  => ["x = 158.9873 L"]
}

const readme: [u8] = embed "../README.md"
const example_files = embed "../examples/"

test "each command in README.md begins its output as shown" with scenarios {
  (files, shown_lines, exit_code) = each(
    ("examples/pump.txt", 10, 0),
    ("examples/supplier.txt examples/pump.txt", 8, 1),
    ("examples/price.txt", 2, 0),
    ("examples/fit.txt", 2, 0),
  )
  with_tool(() => {
    for (name, bytes) in example_files { write_file("examples/{name}", bytes) }
    result = run_command("examples/units.txt {files}")
    expect result.exit_code == exit_code

    shown = result.stdout.lines()[..shown_lines].map(line => "    {line}\n").join("")
    expect readme.contains("\n    out/worksheet examples/units.txt {files}\n")
    expect readme.contains("\n\n{shown}\n")
  })
}
