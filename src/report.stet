// Writes the diary's records as CSV, and words their problems.
import csv
import system
import ./diary { Record }
import ./outcomes { Problem }
import ./rounding { Decimals, round }
import ./value { Product, Value }

// In the order of the output, and named as they are in its header.
type Column =
  | line
  | date
  | tank
  | test
  | kind
  | value
  | low
  | high
  | unit
  | problem
  | original
  | kit

// The last, `kit`, is there only with --kits.
fn columns(has_kits: Bool) -> [Column] {
  if has_kits { Column.all } else { Column.all[..Int(Column.kit)] }
}

fn header(has_kits: Bool) -> List<Text> { columns(has_kits).map(column => Text(column.name)) }

// Only an exact reading fills `value`, so a sum or a chart of that column can't take in a bound.
spec fn shows_value(cells: [Text], value: Value<Product>) -> Bool {
  match value {
    :exact(number) => cells == ["exact", number.text(), "", ""]
    :below(limit) => cells == ["below", "", "", limit.text()]
    :above(limit) => cells == ["above", "", limit.text(), ""]
    :between(low, high) => cells == ["range", "", low.text(), high.text()]
  }
}

// The row has the record's cells, in the order of `header`.
spec fn shows(row: [Text], record: Record, has_kits: Bool, decimals: Decimals?) -> Bool {
  [line, date, tank, test, kind, value, low, high, unit, problem, original, ..] =
    row else return false
  has_heading = match record.heading {
    some(heading) => date == heading.date.text() and tank == heading.tank
    none => date == "" and tank == ""
  }

  has_outcome = match record.outcome {
    :converted(converted, _) => test == converted.caption.label
      and shows_value([kind, value, low, high], round(converted.value, decimals))
      and unit == converted.caption.unit
      and problem == ""
    // A reading that wasn't converted has no number that could be mistaken for one that was.
    :reported(reason) => [test, kind, value, low, high, unit].all(cell => cell == "")
      and problem != ""
      and (problem == "unclear_basis") == (reason is :unclear_basis | :bad_for_kit(:other_basis))
  }

  kit = if record.outcome is :converted(_, some(name)) { name[..] } else { "" }
  has_kit = if has_kits { row.size == 12 and row[11] == kit } else { row.size == 11 }
  line == "{record.line}"
    and original == record.original
    and has_heading
    and has_outcome
    and has_kit
}

fn cells_of(record: Record, has_kits: Bool, decimals: Decimals?) -> List<Text> {
  claim shows(result, record, has_kits, decimals)

  rounded = if record.outcome is :converted(shown, _) { round(shown.value, decimals) } else { none }
  columns(has_kits).map(column => cell_of(column, record, rounded) else "")
}

// Returns none where the record leaves the cell blank.
fn cell_of(column: Column, record: Record, rounded: Value<Product>?) -> Text? {
  outcome = record.outcome
  match column {
    :line => "{record.line}"
    :date => (try record.heading).date.text()
    :tank => (try record.heading).tank
    :test => if outcome is :converted(shown, _) { shown.caption.label } else { none }
    :kind => kind_name(try rounded)
    :value => if rounded is :exact(number) { number.text() } else { none }
    :low => if rounded is :above(low) | :between(low, _) { low.text() } else { none }
    :high => if rounded is :below(high) | :between(_, high) { high.text() } else { none }
    :unit => if outcome is :converted(shown, _) { shown.caption.unit } else { none }
    :problem => if outcome is :reported(problem) { code(problem) } else { none }
    :original => record.original
    :kit => if outcome is :converted(_, kit) { kit } else { none }
  }
}

table kind_name(value: Value<Product>) -> Text {
  :exact(_)      => "exact"
  :below(_)      => "below"
  :above(_)      => "above"
  :between(_, _) => "range"
}

// A reader finds these cells, apart from any ' that keeps one from running as a formula.
spec fn reads_back_as(found: [List<u8>], cells: [Text]) -> Bool {
  found.size == cells.size
    and every i in 0..cells.size { csv.reads_back_as(found[i], cells[i], true) }
}

pub fn to_csv(records: [Record], has_kits: Bool, decimals: Decimals?) -> Text {
  // Whatever the cells hold, a CSV reader finds the header and then one row for each record.
  claim csv.is_table(result, ',', system.no_limit)
  claim {
    spec found = csv.table_of(result, ',')
    found.size == records.size + 1
      and reads_back_as(found[0], header(has_kits))
      and every i, record in records {
        reads_back_as(found[i + 1], cells_of(record, has_kits, decimals))
      }
  }

  // The writer puts a ' before whatever a spreadsheet could run as a formula, even inside a cell.
  // It also adds one where a cell's own ' could pass for such a mark, as in '57 Chevy.
  var writer = csv.Writer.for_people(',', line_ending: :lf)
  names = header(has_kits)
  spec var rows: List<List<Text>> = [names]
  writer.write_row(names)
  proof csv.written_table_grows(writer.pending_text(), "", rows, 0, writer)
  for index, record in records {
    invariant rows.size == index + 1 and rows[0] == names
    invariant every i in 0..index { rows[i + 1] == cells_of(records[i], has_kits, decimals) }

    // What has been written so far reads back as `rows`.
    invariant csv.is_written_table(writer.pending_text(), rows, ',', true)

    cells = cells_of(record, has_kits, decimals)
    spec before = writer.pending_text()
    writer.write_row(cells)
    spec rows = rows + [cells]
    proof csv.written_table_grows(writer.pending_text(), before, rows, index + 1, writer)
  }

  proof csv.written_table_reads_back(writer.pending_text(), rows, ',', true)
  writer.take_text()
}

table code(problem: Problem) -> Text {
  :unclear_basis                   => "unclear_basis"
  :no_factor                       => "no_factor"
  :bad_reading(_) or :bad_value(_) => "bad_reading"
  :bad_for_kit(:unknown_kit)       => "unknown_kit"
  :bad_for_kit(:uncovered_zero)    => "unknown_kit"
  :bad_for_kit(:no_limit)          => "bad_reading"
  :bad_for_kit(:other_basis)       => "unclear_basis"
  :bad_for_kit(:wrong_unit)        => "wrong_unit"
  :bad_heading                     => "bad_heading"
  :no_heading                      => "no_heading"
  :no_readings                     => "no_readings"
}

pub table explain(problem: Problem) -> Str {
  :unclear_basis                => "unclear nitrate basis (write NO3 for the whole ion, or NO3-N for nitrogen)"
  :no_factor                    => "the table has no factor for this label and unit"
  :bad_reading(:no_label)       => "expected a label before the value"
  :bad_reading(:no_value)       => "expected a value such as 5, <5, >5 or 5-10 after the label"
  :bad_reading(:extra_words)    => "expected only a unit after the value (a comment begins with #)"
  :bad_value(:bad_number)       => "expected a number like 0.25, up to 9 billion, with at most 9 decimals"
  :bad_value(:below_zero)       => "a detection limit has to be above 0"
  :bad_value(:backward_range)   => "a range has to go from a lower number to a higher one"
  :bad_for_kit(:unknown_kit)    => "no kit of this name has a row for this test"
  :bad_for_kit(:uncovered_zero) => "no kit covers this zero, though the kits give its test a detection limit"
  :bad_for_kit(:no_limit)       => "ND needs a detection limit, and this reading's kit has no lowest"
  :bad_for_kit(:other_basis)    => "unclear nitrate basis (this reading's kit is on the other one)"
  :bad_for_kit(:wrong_unit)     => "this unit has another factor than the unit of this reading's kit"
  :bad_heading                  => "expected a date (YYYY-MM-DD) and a tank, or an indented reading"
  :no_heading                   => "this reading isn't under a valid date and tank"
  :no_readings                  => "this heading has no indented readings under it"
}
