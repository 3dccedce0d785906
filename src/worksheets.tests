// Takes a worksheet's text as far as a test needs: parsed, evaluated or reported. Its lines are
// cited as "units:N" and "sheet:N".
import ./parser { File }
import ./report { Report }
import ./sheet { Row, evaluate }
import ./syntax { Worksheet }
import ./units { Units }
import ./world { World }

pub fn worksheet_of(sheet: Str, units: Str = "") -> Worksheet {
  parser.parse([File { name: "units", text: units }, File { name: "sheet", text: sheet }])
}

pub fn rows_of(sheet: Str, units: Str = "") -> List<Row> {
  worksheet = worksheet_of(sheet, units)
  evaluate(worksheet.calculations, Units.new(worksheet.definitions))
}

pub fn report_of(sheet: Str, units: Str = "") -> Report { Report.of(worksheet_of(sheet, units)) }

// What's printed about each answer, each check and each thing that's withheld.
pub fn report_blocks(drawn: World, sheet: Str = "") -> List<Text> {
  text = report_of(sheet, drawn.text()).text
  text.split_text("\n\n").filter(block => not block.is_empty()).map(block => "{block}")
}

pub fn halves(text: Str, separator: Str) -> (Text, Text) {
  (before, after) = text.cut_text(separator)
  (before, after else panic("the report isn't in the expected form"))
}
