import ./worksheets { rows_of }

type Index = Int where 0 <= it < 8
type Part = unit(Index) | toleranced(Index, Index) | earlier_line(Index)
type Parts = List<Part> where it.size <= 4
type Ending = step | answer(Index) | check(Index) | wrong_unit
data Row { parts: Parts, ending: Ending }
type Rows = List<Row> where it.size <= 10

// The model copies all that a line rests on into that line.
data ModelLine { places: List<Text>, units: List<Text> }

test "a working has each unit once, in order of first use, and its lines back to earlier answers" (
  rows: Rows,
) {
  var text = "", lines = List<ModelLine>(), expected = List<ModelLine>()
  for at, row in rows {
    place = "sheet:{text.count("\n") + 1}"
    var line = ModelLine { places: [place], units: [] }, terms = List<Text>()
    for part in row.parts + [Part.unit(0)] {
      match part {
        :unit(index) => {
          terms.push("1 u{index}")
          line.units.push("u{index}")
        }
        :toleranced(figure, reach) => {
          terms.push("(1 u{figure} +- 1 u{reach})")
          line.units += ["u{figure}", "u{reach}"]
        }
        :earlier_line(back) => if back < at {
          terms.push("x{at - 1 - back}")
          line.places += lines[at - 1 - back].places
          line.units += lines[at - 1 - back].units
        }
      }
    }

    line = line.tidied()
    text.add("x{at} = {terms.join(" + ")}")
    match row.ending {
      :step => text.add("\n")
      :wrong_unit => text.add(" -> kg\n")
      :answer(index) => {
        text.add(" -> u{index}\n")
        expected.push(ModelLine { ..line, units: line.units + ["u{index}"] }.tidied())
        line.places = [place]
      }
      :check(index) => {
        text.add("\ncheck x{at} >= 0 u{index}\n")
        places = line.places + ["sheet:{text.count("\n")}"]
        expected.push(ModelLine { places, units: line.units + ["u{index}"] }.tidied())
      }
    }

    lines.push(line)
  }

  expect workings_of(text) == expected
}

fn ModelLine.tidied(self) -> ModelLine {
  places = Set.of(@places).keys().sorted_by(place => (place.size, place[..]))
  ModelLine { places, units: Set.of(@units).keys() }
}

fn workings_of(text: Str) -> List<ModelLine> {
  definitions = List.filled_by(8, index => "unit u{index} = {index + 1} m\n").join("")
  rows_of(text, definitions).filter_map(row => {
    :answer(answer) = row.outcome else return none
    ModelLine {
      places: answer.working.lines.map(line => line.place),
      units: answer.working.chains.map(chain => chain.unit),
    }
  })
}
