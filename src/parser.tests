fn parse_text(text: Str) -> Worksheet { parse([File { name: "f", text }]) }

fn complaint(text: Str) -> Text {
  _ = parse_text(text) catch e { return e.messages.join("\n") }
  ""
}

fn meaning(text: Str) -> Text {
  match parse_text(text).definitions[0].meaning {
    :base => "base"
    :scale(scale) => "{scale.first.reading.numerator.text} is {scale.first.known_reading.numerator.text} {scale.known}"
    :multiple(factor, unit) =>
      "{factor.numerator.text} over {factor.denominator.text} of {unit.text}"
  }
}

test meaning {
  "base USD"                             => "base"
  "unit ft = 12 in"                      => "12 over 1 of in"
  "unit kph = 1/3.6 m/s"                 => "1 over 3.6 of m/s"
  "unit N = kg*m/s^2"                    => "1 over 1 of kg*m/s^2"
  "unit Hz = 1/s"                        => "1 over 1 of 1/s"
  "unit rpm = 1/60 1/s"                  => "1 over 60 of 1/s"
  "scale C: -273.15 = 0 K, 0 = 273.15 K" => "-273.15 is 0 K"
  "unit % = 1e-2"                        => "1e-2 over 1 of 1"
}

test "comments, blank lines, tabs and Windows line ends are passed over" {
  worksheet = parse_text("\u{feff}# lengths\r\n\r\n  unit\tft  = 12 in  # by treaty\r\n")
  expect worksheet.definitions.map(definition => definition.line)
    == [Line { place: "f:3", text: "unit ft = 12 in" }]
}

// Every line break that Unicode has. Editors all show the first three as one, but not the others.
table Break           | text: Str  | is_plain: Bool {
  line_feed           | "\n"       | true
  carriage_return     | "\r"       | true
  both                | "\r\n"     | true
  vertical_tab        | "\u{b}"    | false
  form_feed           | "\u{c}"    | false
  next_line           | "\u{85}"   | false
  line_separator      | "\u{2028}" | false
  paragraph_separator | "\u{2029}" | false
}

data DrawnLine { has_definition: Bool, has_comment: Bool, ending: Break }

test "no line is ever lost, however the lines end" (lines: List<DrawnLine>) {
  var text = "", expected = List<Line>()
  for at, line in lines {
    code = if line.has_definition { "base b{at}" } else { " " }
    text.add("{code}{if line.has_comment { " # note" } else { "" }}{line.ending.text}")
    if line.has_definition { expected.push(Line { place: "f:{at + 1}", text: code }) }
  }

  if lines.all(line => line.ending.is_plain) {
    expect parse_text(text).definitions.map(definition => definition.line) == expected
  } else if complaint(text) == "" {
    expect parse_text(text).definitions.map(definition => definition.line.text)
      == expected.map(line => line.text)
  }
}

test "a doubtful break is refused inside a line, and a page break between lines isn't" {
  expect complaint("# Our foot\u{2028}unit ft = 0.3 m")
    == "f:1: this line has a break in it that only some editors show"
  expect complaint("base a\n\u{c}\n\u{c}base b # note\u{2028}\n") == ""
}

test complaint {
  "unit 3 m"                           => "f:1:6: expected the unit's name"
  "unit a = 0.0e5 m"                   => "f:1:10: a unit can't be zero"
  "unit a = -3 m"                      => "f:1:10: expected a factor above zero, or a unit"
  "unit a = 3/0 m"                     => "f:1:12: a fraction can't be over zero"
  "unit a = 1,000 m"                   => "f:1:11: expected the end of the line"
  "unit a = m / s"                     => "f:1:12: a unit is written without spaces, as in kg*m/s^2"
  "unit a = m^0.5"                     => "f:1:12: expected a whole number for the exponent"
  "unit a = m^99999999999999999999"    => "f:1:12: this exponent is too large"
  "unit a = (m^9000000000)^9000000000" => "f:1:10: this exponent is too large"
  "unit a = J/(kg*K"                   => "f:1:17: expected `)` to end the unit"
  "unit delta = 1 m"                   => "f:1:1: a unit can't be named delta"
  "scale F: 32 = 0 C, 212 = 373.15 K"  => "f:1:34: expected both points to be in C"
  "base\nbase a b"                     => "f:1:5: expected the unit's name\nf:2:8: expected the end of the line"
}

expect complaint("unit a = " + "(".repeat(5000)) == "f:1: this line is nested too deeply"

test "a calculation may request a unit, and may be named like a keyword" {
  worksheet = parse_text("base = 2.0 m\narea = base^2->ft^2")
  expect worksheet.calculations.map(each => (each.role, each.requested?.text else "none"))
    == [(:named("base"), "none"), (:named("area"), "ft^2")]
}

test "a calculation that can't be read says why" {
  expect complaint("x 3")
    == "f:1:1: expected `NAME =`, or a line that begins with unit, scale or base, or a check"
  expect complaint("exact = 3") == "f:1:1: a calculation can't be named exact"
  expect complaint("x = 3 m ->") == "f:1:11: expected a unit"
  expect complaint("x = 1 200 m") == "f:1:7: expected the end of the line"
  expect complaint("x = " + "-(".repeat(5000)) == "f:1: this line is nested too deeply"
}

test "a check that can't be read says why" {
  expect complaint("check >= 3") == "f:1:7: expected the name of a calculation"
  expect complaint("check x {each("< 3", "= 3", "=> 3", "+ 1 <= 3")}")
    == "f:1:9: expected `<=` or `>=`"
  expect complaint("check x <= {each("y", "exact 3", "")}") == "f:1:12: expected a number"
  expect complaint("check x <= 1/3") == "f:1:13: a limit is a decimal, not a fraction"
  expect complaint("check x <= 3 m {each("+- 1", "-> ft")}")
    == "f:1:16: expected the end of the line"
}

test "an answer may ask for 0 to 20 places, with either word" {
  (count, word) = (each(0..21), each("place", "places"))
  expect parse_text("x = 1/3 -> 1, {count} {word}").calculations[0].places == count
}

fn unit_and_places(text: Str) -> (Text?, Places?) {
  calculation = parse_text(text).calculations[0]
  (calculation.requested?.text, calculation.places)
}

test unit_and_places {
  "x = y -> m"                          => ("m", none)
  "x = y->m^2,2places"                  => ("m^2", 2)
  "x = y -> delta K , 02 places # note" => ("delta K", 2)
  "x = 2 m [+1, -0] -> m, 1 place"      => ("m", 1)
  "places = place -> places, 3 places"  => ("places", 3)
}

test "places that can't be read say why" {
  count = each("21", "-1", "-0", "+2", "2.", "2.0", ".5", "2e0", "two", "", "99999999999999999999")
  expect complaint("x = y -> m, {count} places".replace("  ", " "))
    == "f:1:13: expected a whole number of places, from 0 to 20"
  expect complaint("x = y -> m, 2 {each("", "digits", "Places", "placess")}")
    == "f:1:15: expected `places` or `place`"
  expect complaint("x = y -> m, 4/2 places") == "f:1:14: expected `places` or `place`"
}

test "places come only once, and only after a requested unit" {
  expect complaint("x = y -> m, 2 places, 1 place") == "f:1:21: expected the end of the line"
  expect complaint("x = 5.00 m, 1 place") == "f:1:11: expected the end of the line"
  expect complaint("check x <= 3 m, 1 place") == "f:1:15: expected the end of the line"
}
