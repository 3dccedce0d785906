import scan

fn last_place_and_rest(text: Str) -> (Int, Text) {
  var input = scan.new(text)
  (read_number(edit input).last_place, input.rest)
}

test last_place_and_rest {
  "1200 m"  => (0, " m")
  "12.50"   => (-2, "")
  ".5"      => (-1, "")
  "1.2e3"   => (2, "")
  "1.20E-3" => (-5, "")
  "5eV"     => (0, "eV")
}

fn terms_and_rest(text: Str) -> (Text, Text) {
  var input = scan.new(text)
  (read_unit(edit input).terms.map(term => "{term.name}:{term.power}").join(" "), input.rest)
}

test terms_and_rest {
  "1"           => ("", "")
  "1/s"         => ("s:-1", "")
  "kg*m/s^2"    => ("kg:1 m:1 s:-2", "")
  "J/(kg*°C)"   => ("J:1 kg:-1 °C:-1", "")
  "1/(µm/s)^-2" => ("\u{3bc}m:2 s:-2", "")
  "m/s * time"  => ("m:1 s:-1", " * time")
  "m/2"         => ("m:1", "/2")
}

fn ambiguous_names(text: Str) -> Text {
  var input = scan.new(text)
  unit = read_unit(edit input)
  unit.terms[unit.ambiguous_from..].map(term => term.name).join(" ")
}

test ambiguous_names {
  "m"             => ""
  "m/d*s"         => "d s"
  "(m/d)"         => ""
  "(m/s)^2*(d)"   => "d"
  "delta (K/s)*d" => "d"
  "1/d"           => ""
  "1/(s*d)"       => "d"
}

test "a unit's parentheses can be nested 999 deep, in its first group or a later one" {
  nested = each("", "s*") + "{"(".repeat(999)}m{")".repeat(999)}"
  expect terms_and_rest(nested) succeeds
  expect terms_and_rest("({nested})") fails TooDeep { .. }
}
