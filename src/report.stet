// Writes the diary's records as CSV, and words their problems.
import csv
import ./diary { Problem, Record }
import ./value { Product, Value }

// Only an exact reading fills `value`, so a sum or a chart of that column can't take in a bound.
data Row {
  line: Int,
  date: Text,
  tank: Text,
  test: Text = "",
  kind: Text = "",
  value: Text = "",
  low: Text = "",
  high: Text = "",
  unit: Text = "",
  problem: Text = "",
  original: Text,
}

Row is csv.Csv

// The text in a row's columns kind, value, low and high.
spec fn shows(row: Row, value: Value<Product>) -> Bool {
  spec cells = (row.kind, row.value, row.low, row.high)
  match value {
    :exact(number) => cells == ("exact", number.text(), "", "")
    :below(limit) => cells == ("below", "", "", limit.text())
    :above(limit) => cells == ("above", "", limit.text(), "")
    :between(low, high) => cells == ("range", "", low.text(), high.text())
  }
}

fn row_of(record: Record) -> Row {
  claim result.line == record.line and result.original == record.original
  claim if record.outcome is :converted(converted) {
    shows(result, converted.value)
      and result.test == converted.caption.label
      and result.unit == converted.caption.unit
  }

  // A reading that wasn't converted has no number that could be mistaken for one that was.
  claim if record.outcome is :reported(_) {
    result.value == "" and result.low == "" and result.high == "" and result.problem != ""
  }

  date = record.heading.map(heading => "{heading.date}") else ""
  tank = record.heading?.tank else ""
  row = Row { line: record.line, date, tank, original: record.original }
  match record.outcome {
    :reported(problem) => Row { ..row, problem: code(problem) }
    :converted(converted) => {
      named = Row { ..row, test: converted.caption.label, unit: converted.caption.unit }
      match converted.value {
        :exact(number) => Row { ..named, kind: "exact", value: number.text() }
        :below(limit) => Row { ..named, kind: "below", high: limit.text() }
        :above(limit) => Row { ..named, kind: "above", low: limit.text() }
        :between(low, high) => Row { ..named, kind: "range", low: low.text(), high: high.text() }
      }
    }
  }
}

pub fn to_csv(records: [Record]) -> Text {
  // A cell is marked with a ' only if a spreadsheet would run it as a formula.
  formats = csv.column_names<Row>().map(_ => csv.ColumnFormat.general)
  var writer = csv.Writer.for_people(',', formats, line_ending: :lf)
  writer.write_header<Row>()
  for record in records {
    writer.write_record(row_of(record)) catch _ { panic("a Row fits its own header") }
  }

  writer.take_text()
}

table code(problem: Problem) -> Text {
  :unclear_basis                   => "unclear_basis"
  :no_factor                       => "no_factor"
  :bad_reading(_) or :bad_value(_) => "bad_reading"
  :bad_heading                     => "bad_heading"
  :no_heading                      => "no_heading"
  :no_readings                     => "no_readings"
}

pub table explain(problem: Problem) -> Str {
  :unclear_basis              => "unclear nitrate basis (write NO3 for the whole ion, or NO3-N for nitrogen)"
  :no_factor                  => "the table has no factor for this label and unit"
  :bad_reading(:no_label)     => "expected a label before the value"
  :bad_reading(:no_value)     => "expected a value such as 5, <5, >5 or 5-10 after the label"
  :bad_reading(:extra_words)  => "expected only a unit after the value (a comment begins with #)"
  :bad_value(:bad_number)     => "expected a number like 0.25, up to 9 billion, with at most 9 decimals"
  :bad_value(:below_zero)     => "a detection limit has to be above 0"
  :bad_value(:backward_range) => "a range has to go from a lower number to a higher one"
  :bad_heading                => "expected a date (YYYY-MM-DD) and a tank, or an indented reading"
  :no_heading                 => "this reading isn't under a valid date and tank"
  :no_readings                => "this heading has no indented readings under it"
}
