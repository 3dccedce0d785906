// The worksheets in examples/.
import ./worksheets { report_of }

const example_units: [u8] = embed "../examples/units.txt"
const example_sheet: [u8] = embed "../examples/pump.txt"
const example_checks: [u8] = embed "../examples/fit.txt"

fn headlines_with_example_units(text: Str) -> List<Text> {
  report = report_of(text, example_units.utf8_lossy())
  report.text.split_text("\n\n").map(block => "{block.cut('\n').0}")
}

expect headlines_with_example_units(example_sheet.utf8_lossy())
  == ["volume = 5.7e3 L", "rise = 26.5 delta degC", "heat = 87 kW"]

expect headlines_with_example_units(example_checks.utf8_lossy())
  == ["check gap >= 0.01 mm: passes", "check gap <= 0.06 mm: passes"]

// The right-hand sides are the factors in NIST Special Publication 811.
test headlines_with_example_units {
  "x = exact 1 mi -> km"                   => ["x = 1.609344 km exactly"]
  "x = exact 1 lbf -> N"                   => ["x = 4.4482216152605 N exactly"]
  "x = exact 1 Btu/(lb*degF) -> kJ/(kg*K)" => ["x = 4.1868 kJ/(kg*K) exactly"]
  "x = 1.000000 psi -> kPa"                => ["x = 6.894757 kPa"]
  "x = 1.000000 bbl -> L"                  => ["x = 158.9873 L"]
}
