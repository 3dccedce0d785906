// worksheet FILE...
//
// Reads the files as one worksheet, and prints its answers.
import cli
import io
import printf
import ./parser
import ./report { Report }

// Evaluates a worksheet of measured quantities, with exact conversion factors.
data Options {
  files: Files,  // unit definitions and calculations, or - for standard input
}

type Files = List<cli.FileOrDash> where it.size > 0, "name at least one file"

Options is cli.Cli { files as "FILE" }

const exit_withheld: u8 = 1
const exit_unreadable: u8 = 2
const exit_output_lost: u8 = 3
const exit_unmet_check: u8 = 4

type NotText { name: Text }

fn read_file(file: cli.FileOrDash) -> parser.File {
  name = printf.replace_control_chars(file.text())
  var reader = io.reader_or_stdin(file.path())
  text = reader.read_all().into_text() else fail NotText { name }
  parser.File { name, text }
}

fn main() -> u8 {
  options = cli.read<Options>("worksheet") catch e { return cli.report(e) }
  files = options.files.map(file => read_file(file)) catch e {
    return match e {
      io.Error(error) => io.report(exit_unreadable, "worksheet: {error}")
      NotText(file) => io.report(exit_unreadable, "worksheet: {file.name} isn't UTF-8 text")
    }
  }

  worksheet = parser.parse(files) catch e {
    io.print_error(e.messages.join("\n"))
    return exit_unreadable
  }

  findings = Report.of(worksheet)
  io.write_stdout(findings.text) catch e {
    return io.report(exit_output_lost, "worksheet: the output is incomplete: {e}")
  }

  if findings.withheld_units > 0 or findings.withheld_calculations > 0 {
    units = findings.withheld_units.with_noun("unit", "units")
    calculations = findings.withheld_calculations.with_noun("calculation", "calculations")
    io.print_error("worksheet: withheld {units} and {calculations}")
    return exit_withheld
  }

  if findings.unmet_checks == 0 { return 0 }

  io.print_error("worksheet: {findings.unmet_checks.with_noun("check", "checks")} didn't pass")
  exit_unmet_check
}
