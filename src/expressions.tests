import scan

// Writes an expression with all of its parentheses, and a ~ before each measured number.
fn spelled_out(expression: Expression) -> Text {
  match expression {
    :literal(literal) => match literal.amount {
      :measured(number) => "~{number.text}[{literal.unit.text}]"
      :exact(ratio) => "{ratio.numerator.text}/{ratio.denominator.text}[{literal.unit.text}]"
    }
    :name(name) => name
    :negated(inner) => "-({spelled_out(inner)})"
    :power(base, exponent) => "({spelled_out(base)})^{exponent}"
    :series(first, steps) => {
      rest = steps.map(((operator, operand)) => " {operator} {spelled_out(operand)}").join("")
      "({spelled_out(first)}{rest})"
    }
  }
}

fn reading_of(text: Str) -> Text {
  var input = scan.new(text)
  spelled_out(read_sum(edit input)) catch e {
    match e {
      scan.ParseError(error) => error.message
      TooDeep(_) => "too deep"
    }
  }
}

test reading_of {
  "a - b * c / d + e"   => "(a subtract (b multiply c divide d) add e)"
  "(a - b)^-2"          => "((a subtract b))^-2"
  "-a^2"                => "-((a)^2)"
  "-40 degC"            => "~-40[degC]"
  "-(40 degC)"          => "-(~40[degC])"
  "-2.0^2"              => "-((~2.0[1])^2)"
  "exact -1/2 delta  K" => "-1/2[delta K]"
  "12.5 L/min * time"   => "(~12.5[L/min] multiply time)"
  "2 m^2"               => "~2[m^2]"
  "(2 m)^2"             => "(~2[m])^2"
  "50 1/s"              => "~50[1/s]"
  "5%"                  => "~5[%]"
  "x/2/3"               => "(x divide 2/1[1] divide 3/1[1])"
  "0.85 * 1e3"          => "(~0.85[1] multiply ~1e3[1])"
  "exact 3/4 in"        => "3/4[in]"
  "3 / 4 in"            => "(3/1[1] divide ~4[in])"
  "3/4 in"              => "write exact before a fraction of a unit, or put spaces around / to divide"
  "2 m ^ 2"             => "put parentheses around what's raised to this power"
  "exact 2/3^2"         => "put parentheses around what's raised to this power"
  "a *"                 => "expected a number, a name or `(`"
}

test "spaces around an operator change nothing between plain numbers" {
  numbers = ["0", "3", "0.0", "2.5", ".5", "0e2", "1e-3", "-0", "-4"]
  (left, operator, right) = (each(numbers), each("+", "-", "*", "/"), each(numbers))
  expect reading_of("{left}{operator}{right}") == reading_of("{left} {operator} {right}")
}
