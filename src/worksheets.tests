// Takes a worksheet's text as far as a test needs: parsed, evaluated or reported. Its lines are
// cited as "units:N" and "sheet:N".
import ./parser { File }
import ./report { Report }
import ./sheet { Row, evaluate }
import ./syntax { Worksheet }
import ./units { Units }
import ./world { World }

const common_units = """
  unit in = 0.0254 m
  unit gal = 231 in^3
  unit L = 0.001 m^3
  unit min = 60 s
  unit h = 60 min
  """

// These go at the start of a sheet.
pub const scales = """
  scale degC: 0 = 273.15 K, 100 = 373.15 K
  scale degF: 32 = 0 degC, 212 = 100 degC

  """

pub fn worksheet_of(sheet: Str, units: Str = "") -> Worksheet {
  parser.parse([File { name: "units", text: units }, File { name: "sheet", text: sheet }])
}

pub fn rows_of(sheet: Str, units: Str = "") -> List<Row> {
  worksheet = worksheet_of(sheet, units)
  evaluate(worksheet.calculations, Units.new(worksheet.definitions))
}

pub fn report_of(sheet: Str, units: Str = "") -> Report { Report.of(worksheet_of(sheet, units)) }

// What's printed about each answer, each check and each thing that's withheld.
pub fn report_blocks(drawn: World, sheet: Str = "") -> List<Text> {
  text = report_of(sheet, drawn.text()).text
  text.split_text("\n\n").filter(block => not block.is_empty()).map(block => "{block}")
}

// This and the next two have the common units.
pub fn report_text(sheet: Str) -> Text { report_of(sheet, common_units).text }

pub fn first_line(sheet: Str) -> Text { report_text(sheet).cut('\n').0 }

pub fn last_reason(sheet: Str) -> Text {
  after =
    report_text(sheet).split_text(" is withheld: ").last() else panic("a split is never empty")
  after.cut('\n').0
}

pub fn halves(text: Str, separator: Str) -> (Text, Text) {
  (before, after) = text.cut_text(separator)
  (before, after else panic("the report isn't in the expected form"))
}
