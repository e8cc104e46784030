// Reads a diary: files each reading under its heading, and converts it or says why it can't.
import unicode
import ./factors { Converted, Table, Unconverted }
import ./headings { Heading, parse_heading }
import ./kit_choice { kit_for }
import ./kits { Kit, KitError, Kits, Name }
import ./line_kind { is_dated, kind_of }
import ./plain_text
import ./reading { Reading, ReadingError, Shorthand }
import ./value { Product, Value, ValueError }

pub type Problem =
  | unclear_basis
  | no_factor
  | bad_reading(ReadingError)
  | bad_value(ValueError)
  | bad_for_kit(KitError)
  | bad_heading
  | no_heading
  | no_readings

pub type Outcome = converted(Converted, kit: Text?) | reported(Problem)

// What became of one line of the diary.
pub data Record { line: Int, heading: Heading?, original: Text, outcome: Outcome }

// What has to become of a reading: it's the table's conversion of this line, or says why there's
// none.
spec fn is_outcome_of(
  outcome: Outcome,
  line: Str,
  heading: Heading?,
  conversions: Table,
  kits: Kits?,
) -> Bool {
  described = kits else return is_plain_outcome_of(outcome, line, heading, conversions)
  if reading.parse_shorthand(line) returns written {
    if kit_for(written, heading, described) returns chosen {
      match chosen {
        some(kit) => is_outcome_by_kit(outcome, written, kit, heading, conversions)
        none => is_outcome_by_no_kit(outcome, written, heading, conversions, described)
      }
    } else {
      outcome is :reported(:bad_for_kit(:unknown_kit))
    }
  } else {
    outcome is :reported(:bad_reading(_) | :bad_value(_))
  }
}

spec fn is_outcome_by_kit(
  outcome: Outcome,
  written: Shorthand,
  kit: Kit,
  heading: Heading?,
  conversions: Table,
) -> Bool {
  if kit.complete(written, conversions) returns full {
    is_conversion_of(outcome, full, kit.spelling, heading, conversions)
  } else {
    outcome is :reported(:bad_for_kit(_) | :unclear_basis | :no_factor)
  }
}

spec fn is_outcome_by_no_kit(
  outcome: Outcome,
  written: Shorthand,
  heading: Heading?,
  conversions: Table,
  kits: Kits,
) -> Bool {
  measured = written.value else return outcome is :reported(:bad_reading(_))
  spec has_limit = any row in conversions.rows {
    row.source == written.quantity and kits.gives_limit(row.caption.label, conversions)
  }

  if measured == :exact(0) and has_limit and heading is not none {
    return outcome is :reported(:bad_for_kit(:uncovered_zero))
  }

  full = Reading { quantity: written.quantity, value: measured }
  is_conversion_of(outcome, full, none, heading, conversions)
}

// This is all that happens without --kits.
spec fn is_plain_outcome_of(
  outcome: Outcome,
  line: Str,
  heading: Heading?,
  conversions: Table,
) -> Bool {
  if reading.parse(line) returns parsed {
    is_conversion_of(outcome, parsed, none, heading, conversions)
  } else {
    outcome is :reported(:bad_reading(_) | :bad_value(_))
  }
}

spec fn is_conversion_of(
  outcome: Outcome,
  full: Reading,
  kit: Text?,
  heading: Heading?,
  conversions: Table,
) -> Bool {
  if full.quantity.label is :bare_nitrate | :unclear_nitrate {
    outcome is :reported(:unclear_basis)
  } else if not conversions.has_factor(full.quantity) {
    outcome is :reported(:no_factor)
  } else if heading is none {
    outcome is :reported(:no_heading)
  } else {
    conversions.convert(full) returns expected and outcome == :converted(expected, kit)
  }
}

fn convert_line(line: Str, heading: Heading?, conversions: Table, kits: Kits?) -> Outcome {
  claim if heading is none { result is :reported(_) }
  claim is_outcome_of(result, line, heading, conversions, kits)

  // If the kits give a test a detection limit, a zero for it is exact only by a kit that has none.
  claim if kits is some(described)
      and result is :converted(shown, name)
      and shown.value is :exact(number)
      and number.units == 0
      and described.gives_limit(shown.caption.label, conversions) {
    any kit in described.rows {
      name == kit.spelling
        and kit.lowest is none
        and kit.comes_out_as(shown.caption.label, conversions)
    }
  }

  outcome: Outcome = {
    (parsed, kit) = read_in_full(line, heading, conversions, kits)
    :converted(conversions.convert(parsed), kit?.spelling)
  } catch e {
    return :reported(match e {
      ReadingError(error) => :bad_reading(error)
      ValueError(error) => :bad_value(error)
      KitError(error) => :bad_for_kit(error)
      Unconverted(:unclear_basis) => :unclear_basis
      Unconverted(:no_factor) => :no_factor
    })
  }

  if heading is none { return :reported(:no_heading) }
  if outcome is :converted(shown, none)
      and kits is some(described)
      and described.is_doubtful_zero(shown, conversions) {
    return :reported(:bad_for_kit(:uncovered_zero))
  }

  outcome
}

// Returns the reading with all that its kit adds, and that kit.
fn read_in_full(
  line: Str,
  heading: Heading?,
  conversions: Table,
  kits: Kits?,
) -> (Reading, read Kit?) {
  described = kits else return (reading.parse(line), none)
  written = reading.parse_shorthand(line)
  if kit_for(written, heading, described) is some(kit) {
    return (kit.complete(written, conversions), kit)
  }

  measured = written.value else fail ReadingError.no_value
  (Reading { quantity: written.quantity, value: measured }, none)
}

fn starts_with_reading(lines: [Str]) -> Bool {
  lines.first_where(line => kind_of(line) != :ignored) is some(next) and kind_of(next) == :reading
}

// Returns a record for each reading, and for each heading that has a problem, in the diary's order.
pub fn convert(text: Str, conversions: Table, kits: Kits? = none) -> List<Record> {
  // This passes the claims of `convert_lines` on to the command.
  claim result == convert_lines(plain_text.normalize(text).lines(), conversions, kits)

  convert_lines(plain_text.normalize(text).lines(), conversions, kits)
}

// The heading in force after the first `count` lines. It's none if the last one couldn't be read,
// or was commented out.
spec fn last_heading(lines: [Str], count: Int) -> Heading? {
  if count <= 0 or count > lines.size { return none }
  line = lines[count - 1]
  match kind_of(line) {
    :heading => parse_heading(line)
    :commented_heading => none
    :ignored | :reading => last_heading(lines, count - 1)
  }
}

spec fn is_record_of(record: Record, lines: [Str], conversions: Table, kits: Kits?) -> Bool {
  if not (1 <= record.line <= lines.size) { return false }
  line = lines[record.line - 1]
  record.original == unicode.trim(line) and match kind_of(line) {
    :ignored | :commented_heading => false
    :reading => is_outcome_of(record.outcome, line, record.heading, conversions, kits)
    :heading => record.outcome is :reported(:bad_heading | :no_readings)
  }
}

fn convert_lines(lines: [Str], conversions: Table, kits: Kits?) -> List<Record> {
  // No reading is lost or listed twice, and each is filed under the nearest heading above it.
  claim every i in 0..lines.size {
    if kind_of(lines[i]) == :reading {
      any record in result { record.line == i + 1 }
    }
  }

  claim every i in 0..result.size, j in 0..i { result[j].line < result[i].line }
  claim every record in result { record.heading == last_heading(lines, record.line) }

  // Nothing below a dated line gets its date and tank from above that line.
  claim every record in result, i in 0..record.line {
    if is_dated(lines[i]) and record.heading is not none {
      any j in i..record.line { parse_heading(lines[j]) == record.heading }
    }
  }

  // Each record comes from its own line.
  claim every record in result { is_record_of(record, lines, conversions, kits) }

  // What might be a misplaced reading is never passed over in silence.
  claim every i in 0..lines.size {
    if kind_of(lines[i]) == :heading and parse_heading(lines[i]) is none {
      any record in result { record.line == i + 1 }
    }
  }

  var records = List<Record>(), heading: Heading? = none
  for index, line in lines {
    invariant heading == last_heading(lines, index)

    outcome: Outcome = match kind_of(line) {
      :ignored => continue
      :commented_heading => {
        heading = none
        continue
      }
      :reading => convert_line(line, heading, conversions, kits)
      :heading => {
        heading = parse_heading(line)
        if heading is not none and starts_with_reading(lines[index + 1..]) { continue }

        // If a heading stands alone, its readings may be hiding in the tank's name.
        :reported(if heading is none { :bad_heading } else { :no_readings })
      }
    }

    records.push(Record { line: index + 1, heading, original: unicode.trim(line), outcome })
  }

  records
}
