// Reads a diary: files each reading under its heading, and records what became of it.
import unicode
import ./factors { Table }
import ./headings { Heading, parse_heading }
import ./kits { Kits }
import ./line_kind { is_dated, kind_of }
import ./outcomes { Outcome, convert_line, is_outcome_of }
import ./plain_text

// What became of one line of the diary.
pub data Record { line: Int, heading: Heading?, original: Text, outcome: Outcome }

fn starts_with_reading(lines: [Str]) -> Bool {
  lines.first_where(line => kind_of(line) != :ignored) is some(next) and kind_of(next) == :reading
}

// Returns a record for each reading, and for each heading that has a problem, in the diary's order.
pub fn convert(text: Str, conversions: Table, kits: Kits?) -> List<Record> {
  // This passes the claims of `convert_lines` on to the command.
  claim result == convert_lines(plain_text.normalize(text).lines(), conversions, kits)

  convert_lines(plain_text.normalize(text).lines(), conversions, kits)
}

// The heading in force after the first `count` lines. It's none if the last one couldn't be read,
// or was commented out.
spec fn last_heading(lines: [Str], count: Int) -> Heading? {
  if count <= 0 or count > lines.size { return none }
  line = lines[count - 1]
  match kind_of(line) {
    :heading => parse_heading(line)
    :commented_heading => none
    :ignored | :reading => last_heading(lines, count - 1)
  }
}

spec fn is_record_of(record: Record, lines: [Str], conversions: Table, kits: Kits?) -> Bool {
  if not (1 <= record.line <= lines.size) { return false }
  line = lines[record.line - 1]
  record.original == unicode.trim(line) and match kind_of(line) {
    :ignored | :commented_heading => false
    :reading => is_outcome_of(record.outcome, line, record.heading, conversions, kits)
    :heading => record.outcome is :reported(:bad_heading | :no_readings)
  }
}

fn convert_lines(lines: [Str], conversions: Table, kits: Kits?) -> List<Record> {
  // No reading is lost or listed twice, and each is filed under the nearest heading above it.
  claim every i in 0..lines.size {
    if kind_of(lines[i]) == :reading {
      any record in result { record.line == i + 1 }
    }
  }

  claim every i in 0..result.size, j in 0..i { result[j].line < result[i].line }
  claim every record in result { record.heading == last_heading(lines, record.line) }

  // Nothing below a dated line gets its date and tank from above that line.
  claim every record in result, i in 0..record.line {
    if is_dated(lines[i]) and record.heading is not none {
      any j in i..record.line { parse_heading(lines[j]) == record.heading }
    }
  }

  // Each record comes from its own line.
  claim every record in result { is_record_of(record, lines, conversions, kits) }

  // What might be a misplaced reading is never passed over in silence.
  claim every i in 0..lines.size {
    if kind_of(lines[i]) == :heading and parse_heading(lines[i]) is none {
      any record in result { record.line == i + 1 }
    }
  }

  var records = List<Record>(), heading: Heading? = none
  for index, line in lines {
    invariant heading == last_heading(lines, index)

    outcome: Outcome = match kind_of(line) {
      :ignored => continue
      :commented_heading => {
        heading = none
        continue
      }
      :reading => convert_line(line, heading, conversions, kits)
      :heading => {
        heading = parse_heading(line)
        if heading is not none and starts_with_reading(lines[index + 1..]) { continue }

        // If a heading stands alone, its readings may be hiding in the tank's name.
        :reported(if heading is none { :bad_heading } else { :no_readings })
      }
    }

    records.push(Record { line: index + 1, heading, original: unicode.trim(line), outcome })
  }

  records
}
