// tankcsv --factors TABLE [--kits KITS] [--decimals N] [DIARY]
import cli
import io
import system
import ./diary
import ./factor_file
import ./factors { Table }
import ./kit_file
import ./kits { Kits }
import ./outcomes { Problem }
import ./report
import ./rounding { Decimals }
import ./sheet { SheetError }

// Converts an aquarium test diary to CSV, on standard output. Exits with 1 if any line was left
// unconverted, and lists those lines on standard error.
data Options {
  factors: cli.File,       // the CSV table of conversion factors
  kits: cli.File?,         // the CSV file that describes your test kits
  decimals: Decimals?,     // round the numbers to N decimals
  diary: cli.FileOrDash?,  // the diary, or standard input if it's left out
}

Options is cli.Cli {
  factors as "-f --factors TABLE",
  kits as "--kits KITS",
  decimals as "--decimals N",
  diary as "DIARY"
}

// Nothing can be converted.
type BadInput { message: Text }

fn read_text(path: Path?, name: Str) -> Text {
  bytes = io.reader_or_stdin(path).read_all() catch e {
    fail BadInput { message: "{e.unquoted()}" }
  }

  bytes.into_text() else fail BadInput { message: "{name}: the text isn't UTF-8" }
}

fn read_table(file: cli.File) -> Table {
  factor_file.parse(read_text(file.path(), file.text())) catch SheetError(e) {
    fail bad_sheet(file, e)
  }
}

fn read_kits(option: cli.File?, conversions: Table) -> Kits? {
  claim if succeeds { (result is none) == (option is none) }

  file = try option
  kit_file.parse(read_text(file.path(), file.text()), conversions) catch SheetError(e) {
    fail bad_sheet(file, e)
  }
}

fn bad_sheet(file: cli.File, error: SheetError) -> BadInput {
  BadInput { message: "{file.text()}:{error.line}: {error.message}" }
}

// Prints one line on standard error, with any control characters escaped.
fn complain(message: Str) { Log.line("tankcsv: {system.unquoted_line(message)}") }

fn complain_of_line(name: Str, line: Int, problem: Problem, original: Str) {
  complain("{name}:{line}: {report.explain(problem)}: {original}")
}

// Returns whether there were any.
fn complain_of_problems(name: Str, records: [diary.Record]) -> Bool {
  claim result == records.any(record => record.outcome is :reported(_))
  claim every record in records {
    if record.outcome is :reported(problem) { complain_of_line(_, record.line, problem, _) called }
  }

  var has_problem = false
  for record in records {
    if record.outcome is :reported(problem) {
      complain_of_line(name, record.line, problem, record.original)
      has_problem = true
    }
  }

  has_problem
}

fn run(options: Options) -> u8 {
  // What's printed is the CSV of this diary by this table and these kits, rounded as asked, and
  // the exit code tells of any problem.
  claim if succeeds and result != 3 {
    any read_table(file) returned conversions {
      file == options.factors and any read_kits(option, _) returned kits {
        option == options.kits and any read_text(path, _) returned text {
          spec records = diary.convert(text, conversions, kits)
          path == options.diary?.path()
            and io.printed()
              == report.to_csv(records, options.kits is not none, options.decimals).bytes
            and complain_of_problems(_, records) called
            and result == if records.any(record => record.outcome is :reported(_)) { 1 } else { 0 }
        }
      }
    }
  }

  claim if fails { io.printed() == "".bytes }

  conversions = read_table(options.factors)
  kits = read_kits(options.kits, conversions)
  name = options.diary?.file()?.text() else "standard input"
  records = diary.convert(read_text(options.diary?.path(), name), conversions, kits)
  has_problem = complain_of_problems(name, records)
  prove (kits is not none) == (options.kits is not none)

  io.with_stdout(add => add(report.to_csv(records, kits is not none, options.decimals))) catch e {
    complain("the output is incomplete: {e.text()}")
    return 3
  }

  if has_problem { 1 } else { 0 }
}

fn main() -> u8 {
  options = cli.read<Options>("tankcsv") catch e { return cli.report(e) }
  run(options) catch e {
    complain(e.message)
    2
  }
}
