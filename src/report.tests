// The reasons that are given for withholding a calculation. The rest of the report is tested by
// subject, as in rounding.tests and checks.tests.
import ./worksheets { first_line, last_reason }

test first_line {
  "x = 1 gal + 2 h"         => "x is withheld: can't add s to m^3"
  "x = 1 gal - 2"           => "x is withheld: can't subtract a plain number from m^3"
  "x = 1 gal/min -> L"      => "x is withheld: can't convert m^3/s to m^3"
  "x = 1 / (1.1 m - 1.0 m)" => "x is withheld: it divides by something that its measurements can't tell from zero"
}

test last_reason {
  "x = y"             => "no calculation above it is named y"
  "x = 1\nx = 2"      => "a calculation above it is also named x"
  "x = 1 ft"          => "no unit is named ft"
  "x = 1 ft\ny = x"   => "it uses x, which is withheld"
  "x = exact 1.5 / 0" => "it divides by zero"
  "unit a = 1\nunit b = a^9000000000\nx = 1 b^9000000000 -> 1" => "a power is too large"
}
