// A note is sound if it's one whole cell on one line.
table Note     | text: Str                           | is_sound: Bool {
  empty        | ""                                  | true
  plain        | "a present"                         | true
  quoted       | `"from the shop, the ""blue"" box"` | true
  quoted_ditto | `""""`                              | true
  ditto        | `"`                                 | false
  opened       | `"a present`                        | false
  inches       | `12"`                               | false
  two_lines    | "\"a\npresent\""                    | false
  only_a_break | "\"\n\""                            | false
  rare_break   | "\"a\u{2028}present\""              | false
}

// A row with no name and no note is blank.
data Row { has_name: Bool, note: Note, has_gap_above: Bool }

fn lines_passed_on(text: Str) -> List<Int> {
  var found = List<Int>()
  for_each_row(text, ["name"], (line, _) => found.push(line))
  found
}

test "each row is passed on, unless the first unsound one is refused" (
  header_note: Note?,
  rows: List<Row>,
) {
  var lines: List<Text> = ["name,{header_note?.text else "note"}"]
  var filled = List<Int>(), unsound = List<Int>()
  if header_note?.is_sound == false { unsound.push(1) }
  for row in rows {
    if row.has_gap_above { lines.push("") }
    lines.push("{if row.has_name { "API" } else { "" }},{row.note.text}")
    if row.has_name or row.note != :empty { filled.push(lines.size) }
    if not row.note.is_sound { unsound.push(lines.size) }
  }

  text = lines.join(each("\n", "\r\n", "\r"))
  match unsound.first() {
    none => expect lines_passed_on(text) == filled
    some(first) => expect line_refused(text) == first
  }
}

fn line_refused(text: Str) -> Int? {
  _ = lines_passed_on(text) catch e { return e.line }
  none
}

test "a cell is said to run over only if it does" {
  expect lines_passed_on("name,note\na,\n\nb,\"\nc,\nd,\"x, y\"") fails SheetError {
    line: 4,
    message: "a cell runs over more than one line: close its quote on this line",
  }

  expect lines_passed_on("name,note\na,\n\nb,12\"\nc,") fails SheetError {
    line: 4,
    message: "an unquoted cell contains a quote",
  }
}
