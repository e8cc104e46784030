// Reads the table of conversion factors from CSV.
import unicode
import ./factors { Caption, Conversion, RowError, Table }
import ./quantity { Quantity }
import ./sheet { SheetError }
import ./value { Factor }

const columns: List<Text> = ["label", "unit", "multiply_by", "to_label", "to_unit"]

type CellError = no_label | number_for_label | unit_has_spaces | bad_factor

// One bad row refuses the whole table, since nothing should be converted by a table in doubt.
pub fn parse(text: Str) -> Table {
  claim if succeeds { has_true_captions(result) }
  claim if succeeds { result.checks_each_change_of_basis() }

  var conversions = Table(), row_lines = List<Int>()
  sheet.for_each_row(text, columns, (line, cells) => {
    conversions.add(parse_row(cells)) catch e {
      message = match e {
        CellError(error) => cell_message(error)
        RowError(error) => row_message(error)
      }

      fail SheetError { line, message }
    }

    row_lines.push(line)
  })

  if conversions.find_unchecked_row() is some(at) {
    fail SheetError { line: row_lines[at], message: unchecked_message(conversions.rows[at]) }
  }

  conversions
}

// The table's checks go by a row's target, while the output shows its caption.
spec fn has_true_captions(conversions: Table) -> Bool {
  every row in conversions.rows { row.target == Quantity(row.caption.label, row.caption.unit) }
}

fn parse_row(cells: [Text]) -> Conversion {
  claim if succeeds {
    cells is [label, unit, multiply_by, to_label, to_unit, ..]
      and result.source == Quantity(label, unit)
      and value.billionths(multiply_by) == result.factor.units
      and result.target == Quantity(to_label, to_unit)
      and result.caption == Caption { label: to_label, unit: to_unit }
  }

  [label, unit, multiply_by, to_label, to_unit, ..] = cells else panic("a row fills the header")
  if label.is_empty() or to_label.is_empty() { fail CellError.no_label }

  // If a row has a decimal comma and leaves out its note, it has enough cells, and the decimals
  // land here.
  if to_label.bytes.all(byte => byte is '0'..='9' | '.') { fail CellError.number_for_label }

  // Otherwise "mg/L as N" could state a basis where the table's checks don't look for one.
  if unicode.words(unit).size > 1 or unicode.words(to_unit).size > 1 {
    fail CellError.unit_has_spaces
  }

  number = value.parse_amount(multiply_by) else fail CellError.bad_factor
  Conversion {
    source: Quantity(label, unit),
    factor: Factor.of(number) else fail CellError.bad_factor,
    target: Quantity(to_label, to_unit),
    caption: Caption { label: to_label, unit: to_unit },
  }
}

table cell_message(error: CellError) -> Text {
  :no_label         => "a row needs a label and a to_label"
  :number_for_label => "to_label is a number: write multiply_by with a point, and no comma"
  :unit_has_spaces  => "a unit is one word, and a basis such as \"as N\" goes in the label"
  :bad_factor       => "multiply_by has to be above 0 and up to 9 billion, in plain digits with at most 9 decimals"
}

fn row_message(error: RowError) -> Text {
  match error {
    :changes_scale => "no factor converts between Fahrenheit and Celsius, since their zeros differ"
    :unclear_label =>
      "a nitrate label has to give its basis, NO3 or NO3-N, and its unit can't name the other"
    :changes_test => "nitrate can only be converted to and from nitrate"
    :changes_itself => "the factor from a label and unit to themselves has to be 1"
    :repeated => "an earlier row has the same label and unit"
    :second_target => "an earlier row gives this test another to_label or to_unit"
    :nitrate_factors_disagree => "beside an earlier row's, this factor would confuse NO3 with NO3-N"
    :wrong_nitrate_factor(range) => {
      low = range.low.text().without_trailing_zeros()
      high = range.high.text().without_trailing_zeros()
      "this factor would confuse NO3 with NO3-N: expected one from {low} to {high}"
    }
  }
}

// The companion is on the other basis, so it can't keep one that this row's unit names.
fn unchecked_message(row: Conversion) -> Text {
  Caption { label, unit } = row.caption
  companion = "{label},{row.source.bare_unit},FACTOR,{label},{unit}"
  "nothing checks this factor between NO3 and NO3-N: add the row {companion}, with its true factor"
}
