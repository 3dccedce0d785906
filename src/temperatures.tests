// Temperatures, their differences and their scales. sheet.tests has the ways that they combine.
import server/scenarios
import ./main { expect_withheld }
import ./worksheets { first_line, last_reason, report_text, scales }

fn first_line_with_scales(text: Str) -> Text { first_line(scales + text) }

test first_line_with_scales {
  "x = 20.0 degC -> degF"                      => "x = 68.0 degF"
  "x = 20.0 delta degC -> delta degF"          => "x = 36.0 delta degF"
  "x = 72 degF -> degC"                        => "x = 22.2 degC"
  "x = -40 degF -> degC"                       => "x = -40.0 degC"
  "x = 0.0 degC -> K"                          => "x = 273.2 K"
  "x = exact -459.67 degF -> K"                => "x = 0 K exactly"
  "x = 212.0 degF - 20.0 degC -> delta K"      => "x = 80.0 delta K"
  "x = exact 9 degF/min -> degC/min"           => "x = 5 degC/min exactly"
  "scale degF: 0 = 45967/180 K, -459.67 = 0 K" => ""
  "unit degC = 1 delta K"                      => "Unit degC is withheld: two chains disagree"
  "unit R = 1 degF"                            => "Unit R is withheld: degF is a temperature scale, and one of its degrees is delta degF"
  "scale X: 0 = 0 m, 1 = 1 m"                  => "Unit X is withheld: m isn't a temperature scale"
  "scale X: 5 = 0 K, 5 = 1 K"                  => "Unit X is withheld: the warmer of its two points must have the higher reading"
  "scale X: 0 = 1 K, 5 = 1 K"                  => "Unit X is withheld: the warmer of its two points must have the higher reading"
  "scale X: 0 = 1 K, 5 = 0 K"                  => "Unit X is withheld: the warmer of its two points must have the higher reading"
}

test "scales disagree if only their zeros do" {
  expect report_text(scales + "scale degF: 32 = 273 K, 212 = 373 K") == """
    Unit degF is withheld: two chains disagree
      1 delta degF = 5/9 delta K (about 0.5555556), and 0 degF = 2297/9 K (about 255.2222)
        * (5/9)  sheet:3: scale degF: 32 = 273 K, 212 = 373 K
      1 delta degF = 5/9 delta K (about 0.5555556), and 0 degF = 45967/180 K (about 255.3722)
        * (5/9)  sheet:2: scale degF: 32 = 0 degC, 212 = 100 degC
        * 1      sheet:1: scale degC: 0 = 273.15 K, 100 = 373.15 K

    """
}

test last_reason {
  "x = 1 K + 1 K"      => "can't add two temperatures; a difference is written as in 5 delta K"
  "x = 1 K -> delta K" => "it's a temperature, and the requested unit is for differences"
  "x = 2 K - 1 K -> K" => "it's a temperature difference, so put delta before the requested unit"
  "x = -(1 K)"         => "a temperature can't be multiplied, divided or negated; use a difference, such as (T - exact 0 K)"
  "x = -1 K"           => "it has a temperature below absolute zero"
}

test "a misused temperature is withheld, and a mean can be taken by a difference" with scenarios {
  sheet = """
    T = exact 300 K
    sum = T + T
    twice = 2 * T
    cold = T - exact 301 delta K
    gap = T -> delta K
    mean = T + (exact 310 K - T) / 2 -> K
    """
  expect_withheld(
    sheet,
    "0 units and 4 calculations",
    """
      sum is withheld: can't add two temperatures; a difference is written as in 5 delta K
        sheet:2: sum = T + T

      twice is withheld: a temperature can't be multiplied, divided or negated; use a difference, such as (T - exact 0 K)
        sheet:3: twice = 2 * T

      cold is withheld: it has a temperature below absolute zero
        sheet:4: cold = T - exact 301 delta K

      gap is withheld: it's a temperature, and the requested unit is for differences
        sheet:5: gap = T -> delta K

      mean = 305 K exactly
        sheet:1: T = exact 300 K
        sheet:6: mean = T + (exact 310 K - T) / 2 -> K

      """,
  )
}
