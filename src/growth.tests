// Tests how the arithmetic and the memory that a running total takes grow with its rows.
import tasks
import ./arithmetic { Arithmetic }
import ./worksheets { report_of }

// How a row is written. LAST is the total above it, RATE is its own unit, and # is its number.
const rows: List<Text> = [
  "t# = LAST + exact 25 RATE",
  "t# = exact 25 RATE + LAST",
  "t# = LAST + (25 USD +- 1 RATE)",
  "half# = LAST / 2\nt# = half# + half# + 25 RATE",
]

fn running_total(row: Str, count: Int) -> Text {
  var sheet = "base USD\nt0 = exact 0 USD\n"
  for at in 1..=count {
    sheet.add("unit EUR{at} = 1.{at.zero_pad(4)} USD\n")
    sheet.add(row.replace("LAST", "t{at - 1}").replace("RATE", "EUR#").replace("#", "{at}") + "\n")
  }

  sheet
}

fn calls_so_far() -> Int {
  Arithmetic.read_decimal.calls.size
    + Arithmetic.write.calls.size
    + Arithmetic.multiply.calls.size
    + Arithmetic.divide.calls.size
    + Arithmetic.power.calls.size
    + Arithmetic.decimal_places.calls.size
}

fn calls_for(sheet: Str) -> Int {
  before = calls_so_far()
  expect report_of(sheet).withheld_calculations == 0
  calls_so_far() - before
}

test "twice the rows take twice the arithmetic, however often their chains are shown" {
  row = each(rows) + each(" -> USD", " -> RATE, 2 places", "\ncheck t# >= 0 USD")
  expect calls_for(running_total(row, 40)) <= calls_for(running_total(row, 20)) * 21 / 10
}

test "a row takes little memory, however many units are above it" {
  set_time_limit(120s)
  count = 1000
  every_total = List.filled_by(count, at => "t{at}").join(" + ")
  sheet = running_total(each(rows), count) + "last = {each("t{count}", every_total)} -> USD"
  limits = tasks.Limits { memory: count * 20_000 }
  expect tasks.isolated(limits: limits, () => report_of(sheet).withheld_calculations) == 0
}
