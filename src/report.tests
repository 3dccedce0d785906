import ./worksheets { first_line, last_reason, report_of, report_text, scales }

test first_line {
  "x = 1 gal + 2 h"         => "x is withheld: can't add s to m^3"
  "x = 1 gal - 2"           => "x is withheld: can't subtract a plain number from m^3"
  "x = 1 gal/min -> L"      => "x is withheld: can't convert m^3/s to m^3"
  "x = 1 / (1.1 m - 1.0 m)" => "x is withheld: it divides by something that its measurements can't tell from zero"
  "unit ft = 12 inch"       => "Unit ft is withheld: no unit is named inch"
  "unit a = 2 a"            => "Unit a is withheld: the definitions of a never come to base units"
}

test "both chains of a disagreement are shown" {
  expect report_text("unit gal = 4.54609 L\nunit bbl = 42 gal\nx = 3 bbl -> L") == """
    Unit gal is withheld: two chains disagree
      1 gal = 0.003785411784 m^3
        * 231       units:2: unit gal = 231 in^3
        * 0.0254^3  units:1: unit in = 0.0254 m
      1 gal = 0.00454609 m^3
        * 4.54609  sheet:1: unit gal = 4.54609 L
        * 0.001    units:3: unit L = 0.001 m^3

    Also withheld, for resting on the units above: bbl

    x is withheld: it uses the unit bbl, which is withheld
      sheet:3: x = 3 bbl -> L

    """
}

test "a chain may disagree with a base unit" {
  expect report_text("unit s = 1/3601 h") == """
    Unit s is withheld: two chains disagree
      1 s = 1 s
        * 1  built in: base s
      1 s = 3600/3601 s (about 0.9997223)
        * (1/3601)  sheet:1: unit s = 1/3601 h
        * 60        units:5: unit h = 60 min
        * 60        units:4: unit min = 60 s

    Also withheld, for resting on the units above: h, min

    """
}

test "an answer shows the lines and the factors that it rests on" {
  expect report_text("flow = 12.5 gal/min\nunused = 3 in\ntime = 2.0 h\nvolume = time * flow -> L")
    == """
      volume = 5.7e3 L
        before rounding: 5678.117676 L, give or take 1.7e2 L
        sheet:1: flow = 12.5 gal/min
        sheet:3: time = 2.0 h
        sheet:4: volume = time * flow -> L
        1 h = 3600 s
          * 60  units:5: unit h = 60 min
          * 60  units:4: unit min = 60 s
        1 gal/min = 0.0000630901964 m^3/s
          * 231       units:2: unit gal = 231 in^3
          / 60        units:4: unit min = 60 s
          * 0.0254^3  units:1: unit in = 0.0254 m
        1 L = 0.001 m^3
          * 0.001  units:3: unit L = 0.001 m^3

      """
}

test "an answer that uses another gets its unrounded value and its factors, but not its lines" {
  expect report_text("a = 1.0 in\nb = a -> m\nc = b * 100 -> in").split_text("\n\n").last() == """
    c = 1.0e2 in
      before rounding: 100 in, give or take 5.0 in
      sheet:2: b = a -> m
      sheet:3: c = b * 100 -> in
      1 in = 0.0254 m
        * 0.0254  units:1: unit in = 0.0254 m

    """
}

fn first_line_with_scales(text: Str) -> Text { first_line(scales + text) }

test first_line_with_scales {
  "x = 20.0 degC -> degF"                      => "x = 68.0 degF"
  "x = 20.0 delta degC -> delta degF"          => "x = 36.0 delta degF"
  "x = 72 degF -> degC"                        => "x = 22.2 degC"
  "x = -40 degF -> degC"                       => "x = -40.0 degC"
  "x = 0.0 degC -> K"                          => "x = 273.2 K"
  "x = exact -459.67 degF -> K"                => "x = 0 K exactly"
  "x = 212.0 degF - 20.0 degC -> delta K"      => "x = 80.0 delta K"
  "x = exact 9 degF/min -> degC/min"           => "x = 5 degC/min exactly"
  "scale degF: 0 = 45967/180 K, -459.67 = 0 K" => ""
  "unit degC = 1 delta K"                      => "Unit degC is withheld: two chains disagree"
  "unit R = 1 degF"                            => "Unit R is withheld: degF is a temperature scale, and one of its degrees is delta degF"
  "scale X: 0 = 0 m, 1 = 1 m"                  => "Unit X is withheld: m isn't a temperature scale"
  "scale X: 5 = 0 K, 5 = 1 K"                  => "Unit X is withheld: the warmer of its two points must have the higher reading"
  "scale X: 0 = 1 K, 5 = 1 K"                  => "Unit X is withheld: the warmer of its two points must have the higher reading"
  "scale X: 0 = 1 K, 5 = 0 K"                  => "Unit X is withheld: the warmer of its two points must have the higher reading"
}

test "scales disagree if only their zeros do" {
  expect report_text(scales + "scale degF: 32 = 273 K, 212 = 373 K") == """
    Unit degF is withheld: two chains disagree
      1 delta degF = 5/9 delta K (about 0.5555556), and 0 degF = 2297/9 K (about 255.2222)
        * (5/9)  sheet:3: scale degF: 32 = 273 K, 212 = 373 K
      1 delta degF = 5/9 delta K (about 0.5555556), and 0 degF = 45967/180 K (about 255.3722)
        * (5/9)  sheet:2: scale degF: 32 = 0 degC, 212 = 100 degC
        * 1      sheet:1: scale degC: 0 = 273.15 K, 100 = 373.15 K

    """
}

const example_units: [u8] = embed "../examples/units.txt"
const example_sheet: [u8] = embed "../examples/pump.txt"
const example_checks: [u8] = embed "../examples/fit.txt"

fn headlines_with_example_units(text: Str) -> List<Text> {
  report = report_of(text, example_units.utf8_lossy())
  report.text.split_text("\n\n").map(block => "{block.cut('\n').0}")
}

expect headlines_with_example_units(example_sheet.utf8_lossy())
  == ["volume = 5.7e3 L", "rise = 26.5 delta degC", "heat = 87 kW"]

expect headlines_with_example_units(example_checks.utf8_lossy())
  == ["check gap >= 0.01 mm: passes", "check gap <= 0.06 mm: passes"]

// The right-hand sides are the factors in NIST Special Publication 811.
test headlines_with_example_units {
  "x = exact 1 mi -> km"                   => ["x = 1.609344 km exactly"]
  "x = exact 1 lbf -> N"                   => ["x = 4.4482216152605 N exactly"]
  "x = exact 1 Btu/(lb*degF) -> kJ/(kg*K)" => ["x = 4.1868 kJ/(kg*K) exactly"]
  "x = 1.000000 psi -> kPa"                => ["x = 6.894757 kPa"]
  "x = 1.000000 bbl -> L"                  => ["x = 158.9873 L"]
}

test last_reason {
  "x = y"              => "no calculation above it is named y"
  "x = 1\nx = 2"       => "a calculation above it is also named x"
  "x = 1 ft"           => "no unit is named ft"
  "x = 1 ft\ny = x"    => "it uses x, which is withheld"
  "x = exact 1.5 / 0"  => "it divides by zero"
  "x = 1 K + 1 K"      => "can't add two temperatures; a difference is written as in 5 delta K"
  "x = 1 K -> delta K" => "it's a temperature, and the requested unit is for differences"
  "x = 2 K - 1 K -> K" => "it's a temperature difference, so put delta before the requested unit"
  "x = -(1 K)"         => "a temperature can't be multiplied, divided or negated; use a difference, such as (T - exact 0 K)"
  "x = -1 K"           => "it has a temperature below absolute zero"
  "unit a = 1\nunit b = a^9000000000\nx = 1 b^9000000000 -> 1" => "a power is too large"
}
