// tankcsv --factors TABLE [DIARY]
import cli
import io
import system
import ./diary
import ./factor_file
import ./factors { Table }
import ./report

// Converts an aquarium test diary to CSV, on standard output. Exits with 1 if any line was left
// unconverted, and lists those lines on standard error.
data Options {
  factors: cli.File,       // the CSV table of conversion factors
  diary: cli.FileOrDash?,  // the diary, or standard input if it's left out
}

Options is cli.Cli { factors as "-f --factors TABLE", diary as "DIARY" }

// Nothing can be converted.
type BadInput { message: Text }

fn read_text(path: Path?, name: Str) -> Text {
  bytes = io.reader_or_stdin(path).read_all() catch e {
    fail BadInput { message: "{e.unquoted()}" }
  }

  bytes.into_text() else fail BadInput { message: "{name}: the text isn't UTF-8" }
}

fn read_table(file: cli.File) -> Table {
  factor_file.parse(read_text(file.path(), file.text())) catch factor_file.TableError(e) {
    fail BadInput { message: "{file.text()}:{e.line}: {e.message}" }
  }
}

// Prints one line on standard error, with any control characters escaped.
fn complain(message: Str) { Log.line("tankcsv: {system.unquoted_line(message)}") }

fn run(options: Options) -> u8 {
  conversions = read_table(options.factors)
  name = options.diary?.file()?.text() else "standard input"
  records = diary.convert(read_text(options.diary?.path(), name), conversions)

  var exit_code: u8 = 0
  for record in records {
    if record.outcome is :reported(problem) {
      complain("{name}:{record.line}: {report.explain(problem)}: {record.original}")
      exit_code = 1
    }
  }

  io.with_stdout(add => add(report.to_csv(records))) catch e {
    complain("the output is incomplete: {e.text()}")
    return 3
  }

  exit_code
}

fn main() -> u8 {
  options = cli.read<Options>("tankcsv") catch e { return cli.report(e) }
  run(options) catch e {
    complain(e.message)
    2
  }
}
