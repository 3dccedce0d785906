// What's printed about definitions that disagree or can't be worked out. printed_chains.tests reads
// the chains of drawn ones back.
import ./worksheets { first_line, report_text }

test "both chains of a disagreement are shown" {
  expect report_text("unit gal = 4.54609 L\nunit bbl = 42 gal\nx = 3 bbl -> L") == """
    Unit gal is withheld: two chains disagree
      1 gal = 0.003785411784 m^3
        * 231       units:2: unit gal = 231 in^3
        * 0.0254^3  units:1: unit in = 0.0254 m
      1 gal = 0.00454609 m^3
        * 4.54609  sheet:1: unit gal = 4.54609 L
        * 0.001    units:3: unit L = 0.001 m^3

    Also withheld, for resting on the units above: bbl

    x is withheld: it uses the unit bbl, which is withheld
      sheet:3: x = 3 bbl -> L

    """
}

test "a chain may disagree with a base unit" {
  expect report_text("unit s = 1/3601 h") == """
    Unit s is withheld: two chains disagree
      1 s = 1 s
        * 1  built in: base s
      1 s = 3600/3601 s (about 0.9997223)
        * (1/3601)  sheet:1: unit s = 1/3601 h
        * 60        units:5: unit h = 60 min
        * 60        units:4: unit min = 60 s

    Also withheld, for resting on the units above: h, min

    """
}

test first_line {
  "unit ft = 12 inch" => "Unit ft is withheld: no unit is named inch"
  "unit a = 2 a"      => "Unit a is withheld: the definitions of a never come to base units"
}
