// Reads the rows of a CSV file that the user keeps, such as the table of factors.
import csv
import unicode
import ./plain_text

// Why the whole file is refused.
pub data SheetError { line: Int, message: Text }

// Passes on each row's line number and its trimmed cells. The header has to begin with `columns`,
// and each row has a cell for every one of them.
pub fn for_each_row(text: Str, columns: [Text], handle: fn(Int, [Text]) fails SheetError) {
  plain = plain_text.normalize(text)
  var reader = csv.reader(plain, ',')
  header = next_row(edit reader) else []
  if header.first_items(columns.size) != columns {
    fail SheetError {
      line: reader.line,
      message: "the header has to begin with {columns.join(",")}",
    }
  }

  while next_row(edit reader) is some(cells) {
    if cells.all(cell => cell.is_empty()) { continue }  // A spreadsheet saves a blank row this way.

    // A decimal comma would shift the cells that follow it.
    if cells.size != header.size {
      fail SheetError { line: reader.line, message: "a row needs as many cells as the header" }
    }

    handle(reader.line, cells)
  }
}

// A row has to end on the line where it begins. Otherwise a stray quote, such as a ditto mark,
// could take the rows below it into one cell.
fn next_row(edit reader: csv.Reader) -> List<Text>? {
  has_row = reader.next() catch e {
    if e.line > reader.line { fail runs_over(reader.line) }
    fail SheetError { line: e.line, message: "{e.kind.message()}" }
  }

  if not has_row { return none }
  if reader.row.any(cell => cell.has('\n')) { fail runs_over(reader.line) }
  reader.row.map(cell => Text(unicode.trim(cell)))
}

fn runs_over(line: Int) -> SheetError {
  SheetError { line, message: "a cell runs over more than one line: close its quote on this line" }
}
