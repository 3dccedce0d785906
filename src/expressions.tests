import scan
import ./syntax { Deviation }

// Writes an expression with all of its parentheses, and a ~ before each measured number.
fn spelled_out(expression: Expression) -> Text {
  match expression {
    :literal(literal) => match literal.amount {
      :measured(number) => "~{number.text}[{literal.unit.text}]"
      :exact(ratio) => exact_number(ratio, literal.unit)
    }
    :toleranced(figure, upper, lower) =>
      "({exact_number(figure.ratio, figure.unit)} {side(upper)} {side(lower)})"
    :name(name) => name
    :negated(inner) => "-({spelled_out(inner)})"
    :power(base, exponent) => "({spelled_out(base)})^{exponent}"
    :series(first, steps) => {
      rest = steps.map(((operator, operand)) => " {operator} {spelled_out(operand)}").join("")
      "({spelled_out(first)}{rest})"
    }
  }
}

fn exact_number(ratio: Ratio, unit: Unit) -> Text {
  "{ratio.numerator.text}/{ratio.denominator.text}[{unit.text}]"
}

fn side(deviation: Deviation) -> Text {
  match deviation {
    :absolute(reach, unit) => exact_number(reach, unit)
    :percent(reach) => "{reach.numerator.text}/{reach.denominator.text}%"
  }
}

fn reading_of(text: Str) -> Text {
  var input = scan.new(text)
  spelled_out(read_formula(edit input)) catch e {
    match e {
      scan.ParseError(error) => error.message
      TooDeep(_) => "too deep"
    }
  }
}

test reading_of {
  "a - b * c / d + e"   => "(a subtract (b multiply c divide d) add e)"
  "(a - b)^-2"          => "((a subtract b))^-2"
  "-a^2"                => "-((a)^2)"
  "-40 degC"            => "~-40[degC]"
  "-(40 degC)"          => "-(~40[degC])"
  "-2.0^2"              => "-((~2.0[1])^2)"
  "exact -1/2 delta  K" => "-1/2[delta K]"
  "12.5 L/min * time"   => "(~12.5[L/min] multiply time)"
  "2 m^2"               => "~2[m^2]"
  "(2 m)^2"             => "(~2[m])^2"
  "50 1/s"              => "~50[1/s]"
  "5%"                  => "~5[%]"
  "x/2/3"               => "(x divide 2/1[1] divide 3/1[1])"
  "0.85 * 1e3"          => "(~0.85[1] multiply ~1e3[1])"
  "exact 3/4 in"        => "3/4[in]"
  "3 / 4 in"            => "(3/1[1] divide ~4[in])"
  "3/4 in"              => "write exact before a fraction of a unit, or put spaces around / to divide"
  "2 m ^ 2"             => "put parentheses around what's raised to this power"
  "exact 2/3^2"         => "put parentheses around what's raised to this power"
  "a *"                 => "expected a number, a name or `(`"
}

test "spaces around an operator change nothing between plain numbers" {
  numbers = ["0", "3", "0.0", "2.5", ".5", "0e2", "1e-3", "-0", "-4"]
  (left, operator, right) = (each(numbers), each("+", "-", "*", "/"), each(numbers))
  spaced = if operator == "+" and right.starts_with("-") {
    "{left} +- {right[1..]}"  // With no space inside it, +- is a tolerance.
  } else {
    "{left} {operator} {right}"
  }

  expect reading_of("{left}{operator}{right}") == reading_of(spaced)
}

test "a tolerance is read with any of its marks, and with or without spaces" {
  mark = each("", " ", "\t") + each("+-", "+/-", "±") + each("", " ")
  expect reading_of("1.000 in{mark}0.1 mm") == "(1.000/1[in] 0.1/1[mm] -0.1/1[mm])"
  expect reading_of("-3/4 in{mark}1/64") == "(-3/4[in] 1/64[in] -1/64[in])"
  expect reading_of("25{mark}.02 mm") == reading_of("25 mm +- .02")
  expect reading_of("2 * (5{mark}1)^2") == "(2/1[1] multiply ((5/1[1] 1/1[1] -1/1[1]))^2)"
}

test "a tolerance can't be read anywhere but after a lone figure" {
  before = each(
    "a",
    "2 * 5 m",
    "1 m + 5 m",
    "(5 m)",
    "5^2",
    "--5",
    "1 / 2",
    "exact 5 m",
    "5 m +- 1",
    "(5 +- 1)",
  )
  formula = "{before} {each("+-", "+/-", "±")} 1 m"
  expect reading_of(each(formula, "2 * ({formula})"))
    == "a figure with its tolerance must be a whole formula, or alone in parentheses"
}

test "nothing more can follow a tolerance without parentheses" {
  expect reading_of("5 m +- 1 {each("+", "-", "*", "/", "^")} 2")
    == "put parentheses around a figure and its tolerance to use it in a formula"
}

test "a tolerance is a number that isn't negative" {
  expect reading_of("5 m +- -1") == "a tolerance can't be negative"
  expect reading_of("5 m +- a") == "expected a number"
  expect reading_of(each("1/0 m +- 1", "5 m +- 1/0")) == "a fraction can't be over zero"
}

expect reading_of("a + -b") == "(a add -(b))"

test "brackets give the tolerance above, and then the one below" {
  expect reading_of("25 mm [+0.021, -0]") == "(25/1[mm] 0.021/1[mm] -0/1[mm])"
  expect reading_of("25mm[+1/64in,-.1mm]") == "(25/1[mm] 1/64[in] -.1/1[mm])"
  expect reading_of("25 [+{each("2 mm, -1 mm", "2 mm, -1", "2, -1 mm")}]")
    == reading_of("25 mm [+2, -1]")
}

test "brackets that could be misread are refused" {
  expect reading_of(each("25 mm [-1, +2]", "25 mm [2, -1]")) == "expected `+`"
  expect reading_of(each("25 mm [+2, +1]", "25 mm [+2, 0]")) == "expected `-`"
  expect reading_of(each("25 mm [+-2, -1]", "25 mm [+2, --1]")) == "a tolerance can't be negative"
  expect reading_of("25 mm [+2, -1") == "expected `]`"
  expect reading_of("25 [+2 mm, -1 in]")
    == "write the figure's unit before tolerances in different units"
  expect reading_of("2 * 25 mm [+2, -1]") == reading_of("2 * 25 mm +- 2")
}

// On a drawing, each side of a tolerance stands apart from the figure, with its sign on its number.
test "a sum is refused just if it's spaced as a drawing's tolerance is, wherever it stands" {
  left = each("25", "25.", "2e1", "25 mm", "25 m^-2", "exact 1/2", "a", "a^2", "(a)", "-a * b")
  (right, is_number) = each(
    ("1", true),
    (".021 mm", true),
    ("0e0", true),
    ("0.021/-0.013", true),
    ("1/s", true),
    ("(1)", false),
    ("b1", false),
    ("exact 1", false),
  )
  place = each("SUM", "2 * (SUM)", "c - SUM + d", "SUM ->1")
  for sign in ["+", "-"] {
    spaced = reading_of(place.replace("SUM", "{left} {sign} {right}"))
    expect spaced.contains(if sign == "+" { " add " } else { " subtract " })

    for before in ["", " ", "\t", "  "] {
      for after in ["", " ", "\t"] {
        found = reading_of(place.replace("SUM", "{left}{before}{sign}{after}{right}"))
        if is_number and before != "" and after == "" {
          expect found.starts_with("use brackets for a tolerance")
        } else {
          expect found == spaced
        }
      }
    }
  }
}

test "a sign that doesn't add or subtract may have a space before it and a number after it" {
  expect reading_of("a + -1 * -2 / -.5") == "(a add (-(1/1[1]) multiply -(2/1[1]) divide ~-.5[1]))"
  expect reading_of(" -1 - -a^ -2") == "(-(1/1[1]) subtract -((a)^-2))"
  expect reading_of("exact -1") == "-1/1[1]"
  expect reading_of("5 [ +1, -2]") == reading_of("5[+1,-2]")
}
