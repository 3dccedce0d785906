// The lines and chains under an answer. growth.tests has what they cost in a running total.
import server/scenarios
import ./main { expect_answers, expect_withheld }
import ./worksheets { report_text, rows_of }

test "an answer shows the lines and the factors that it rests on" {
  expect report_text("flow = 12.5 gal/min\nunused = 3 in\ntime = 2.0 h\nvolume = time * flow -> L")
    == """
      volume = 5.7e3 L
        before rounding: 5678.117676 L, give or take 1.7e2 L
        sheet:1: flow = 12.5 gal/min
        sheet:3: time = 2.0 h
        sheet:4: volume = time * flow -> L
        1 h = 3600 s
          * 60  units:5: unit h = 60 min
          * 60  units:4: unit min = 60 s
        1 gal/min = 0.0000630901964 m^3/s
          * 231       units:2: unit gal = 231 in^3
          / 60        units:4: unit min = 60 s
          * 0.0254^3  units:1: unit in = 0.0254 m
        1 L = 0.001 m^3
          * 0.001  units:3: unit L = 0.001 m^3

      """
}

test "an answer that uses another gets its unrounded value and its factors, but not its lines" {
  expect report_text("a = 1.0 in\nb = a -> m\nc = b * 100 -> in").split_text("\n\n").last() == """
    c = 1.0e2 in
      before rounding: 100 in, give or take 5.0 in
      sheet:2: b = a -> m
      sheet:3: c = b * 100 -> in
      1 in = 0.0254 m
        * 0.0254  units:1: unit in = 0.0254 m

    """
}

test "a working goes back past a check, and past a line that couldn't be converted" with scenarios {
  sheet = """
    unit ft = 0.3048 m
    a = 10.0 ft
    b = 2 * a -> s
    check b <= 7 m
    c = b + exact 1 m -> m, 3 places
    e = 2 * c -> m
    """
  expect_withheld(
    sheet,
    "0 units and 1 calculation",
    """
      b is withheld: can't convert m to s
        sheet:3: b = 2 * a -> s

      check b <= 7 m: passes
        the truth is between 6.065 and 6.127 m
        sheet:2: a = 10.0 ft
        sheet:3: b = 2 * a -> s
        sheet:4: check b <= 7 m
        1 ft = 0.3048 m
          * 0.3048  sheet:1: unit ft = 0.3048 m

      c = 7.10 m
        before rounding: 7.096 m, give or take 0.031 m
        not given to 3 places: its measurements don't justify that many digits
        sheet:2: a = 10.0 ft
        sheet:3: b = 2 * a -> s
        sheet:5: c = b + exact 1 m -> m, 3 places
        1 ft = 0.3048 m
          * 0.3048  sheet:1: unit ft = 0.3048 m

      e = 14.2 m
        before rounding: 14.192 m, give or take 0.061 m
        sheet:5: c = b + exact 1 m -> m, 3 places
        sheet:6: e = 2 * c -> m
        1 ft = 0.3048 m
          * 0.3048  sheet:1: unit ft = 0.3048 m

      """,
  )
}

test "a running total shows the rate of every row so far" with scenarios {
  sheet = """
    base USD
    t0 = exact 0 USD
    unit EUR1 = 1.0001 USD
    t1 = t0 + exact 25 EUR1 -> USD
    unit EUR2 = 1.0002 USD
    t2 = t1 + exact 25 EUR2 -> USD
    """
  expect_answers(sheet, """
    t1 = 25.0025 USD exactly
      sheet:2: t0 = exact 0 USD
      sheet:4: t1 = t0 + exact 25 EUR1 -> USD
      1 EUR1 = 1.0001 USD
        * 1.0001  sheet:3: unit EUR1 = 1.0001 USD

    t2 = 50.0075 USD exactly
      sheet:4: t1 = t0 + exact 25 EUR1 -> USD
      sheet:6: t2 = t1 + exact 25 EUR2 -> USD
      1 EUR1 = 1.0001 USD
        * 1.0001  sheet:3: unit EUR1 = 1.0001 USD
      1 EUR2 = 1.0002 USD
        * 1.0002  sheet:5: unit EUR2 = 1.0002 USD

    """)
}

type Index = Int where 0 <= it < 8
type Part = unit(Index) | toleranced(Index, Index) | earlier_line(Index)
type Parts = List<Part> where it.size <= 4
type Ending = step | answer(Index) | check(Index) | wrong_unit
data Row { parts: Parts, ending: Ending }
type Rows = List<Row> where it.size <= 10

// The model copies all that a line rests on into that line.
data ModelLine { places: List<Text>, units: List<Text> }

test "a working has each unit once, in order of first use, and its lines back to earlier answers" (
  rows: Rows,
) {
  var text = "", lines = List<ModelLine>(), expected = List<ModelLine>()
  for at, row in rows {
    place = "sheet:{text.count("\n") + 1}"
    var line = ModelLine { places: [place], units: [] }, terms = List<Text>()
    for part in row.parts + [Part.unit(0)] {
      match part {
        :unit(index) => {
          terms.push("1 u{index}")
          line.units.push("u{index}")
        }
        :toleranced(figure, reach) => {
          terms.push("(1 u{figure} +- 1 u{reach})")
          line.units += ["u{figure}", "u{reach}"]
        }
        :earlier_line(back) => if back < at {
          terms.push("x{at - 1 - back}")
          line.places += lines[at - 1 - back].places
          line.units += lines[at - 1 - back].units
        }
      }
    }

    line = line.tidied()
    text.add("x{at} = {terms.join(" + ")}")
    match row.ending {
      :step => text.add("\n")
      :wrong_unit => text.add(" -> kg\n")
      :answer(index) => {
        text.add(" -> u{index}\n")
        expected.push(ModelLine { ..line, units: line.units + ["u{index}"] }.tidied())
        line.places = [place]
      }
      :check(index) => {
        text.add("\ncheck x{at} >= 0 u{index}\n")
        places = line.places + ["sheet:{text.count("\n")}"]
        expected.push(ModelLine { places, units: line.units + ["u{index}"] }.tidied())
      }
    }

    lines.push(line)
  }

  expect workings_of(text) == expected
}

fn ModelLine.tidied(self) -> ModelLine {
  places = Set.of(@places).keys().sorted_by(place => (place.size, place[..]))
  ModelLine { places, units: Set.of(@units).keys() }
}

fn workings_of(text: Str) -> List<ModelLine> {
  definitions = List.filled_by(8, index => "unit u{index} = {index + 1} m\n").join("")
  rows_of(text, definitions).filter_map(row => {
    :answer(answer) = row.outcome else return none
    ModelLine {
      places: answer.working.lines.map(line => line.place),
      units: answer.working.chains.map(chain => chain.unit),
    }
  })
}
