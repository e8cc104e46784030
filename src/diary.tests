import ./factor_file

const sample_factors: Str = embed "../example/factors.csv"

fn records_of(text: Str) -> List<Record> { convert(text, factor_file.parse(sample_factors), none) }

// Gives each record's line, tank and outcome.
fn summary(text: Str) -> List<Text> {
  records_of(text).map(record => {
    tank = record.heading?.tank else "?"
    match record.outcome {
      :converted(converted, _) => "{record.line} {tank}: {converted.caption.label}"
      :reported(problem) => "{record.line} {tank}: {problem}"
    }
  })
}

test "each reading is filed under the heading above it" {
  lines = [
    "# Diary", "2027-01-03 Tank #1", "  pH 7", "", "2027-01-02 Tank #2", " # later", "\tKH 4 dKH",
  ]
  text = each("", "\u{feff}") + lines.join(each("\n", "\r\n", "\r"))
  expect summary(text) == ["3 Tank #1: pH", "7 Tank #2: KH"]
}

test "a problem doesn't stop the lines after it" {
  expect summary("2027-01-03 Reef\n nitrate 5 ppm\n Ca 400 ppm\n NO3 ND\n NO3 <0 ppm\n NO3-N 1 ppm")
    == [
      "2 Reef: unclear_basis",
      "3 Reef: no_factor",
      "4 Reef: bad_reading(no_value)",
      "5 Reef: bad_value(below_zero)",
      "6 Reef: NO3",
    ]
}

test "readings under a bad heading aren't filed under the one before" {
  bad = each("2027-02-30 Pond", "2027-01-04", "Jan 4 Pond", "  4/1/2027 Pond", "KH 4 dKH")
  expect summary("2027-01-03 Reef\n pH 8\n{bad}\n pH 7\n2027-01-05 Nano\n pH 6")
    == ["2 Reef: pH", "3 ?: bad_heading", "4 ?: no_heading", "6 Nano: pH"]
}

test "an indented line with no date doesn't end an entry" {
  expect summary("2027-01-03 Reef\n Jan 6 Pond\n pH 7") == ["2 Reef: no_factor", "3 Reef: pH"]
}

test "an indented heading still begins an entry" {
  expect summary("2027-01-03 Reef\n pH 8\n 2027-01-04 Pond\n pH 7") == ["2 Reef: pH", "4 Pond: pH"]
}

test "an unclear basis is reported even without a heading" {
  expect summary(" nitrate 5 ppm") == ["1 ?: unclear_basis"]
}

test "a heading with no readings is reported" {
  expect summary("2027-01-03 Reef pH 8\n2027-01-04 Pond\n# none")
    == ["1 Reef pH 8: no_readings", "2 Pond: no_readings"]
}

test "an empty diary has no records" { expect summary(each("", "\n \n# nothing yet")).is_empty() }

test "a soft line break doesn't hide a reading or a heading" {
  expect summary("2027-01-03 Reef\n pH 7 # fine\u{2028} NO3 80 ppm")
    == ["2 Reef: pH", "3 Reef: NO3"]
  expect summary("2027-01-03 Reef\u{b} NO3 80 ppm\n pH 7") == ["2 Reef: NO3", "3 Reef: pH"]
  expect summary("2027-01-03 Reef\n pH 7\n# outside\u{2028}2027-01-04 Pond\n NO3 5 ppm")
    == ["2 Reef: pH", "5 Pond: NO3"]
}

test "diaries with byte-order marks can be joined" {
  expect summary("\u{feff}2027-01-03 Reef\n pH 8\n\u{feff}2027-01-04 Pond\n pH 7")
    == ["2 Reef: pH", "4 Pond: pH"]
}

type Digit = Int where 0 <= it <= 9

fn date_of(digits: [Digit; 8]) -> Text {
  text = digits.map(digit => "{digit}").join("")
  "{text[..4]}-{text[4..6]}-{text[6..]}"
}

// Returns the tank of a reading that follows the line.
fn tank_below(line: Str) -> Text? {
  text = "2027-01-03 Reef\n pH 8\n{line}\n pH 7"
  record = records_of(text).last() else panic("it has readings")
  record.heading?.tank
}

test "a date ends an entry, whatever is beside it" (digits: [Digit; 8], before: Text, after: Text) {
  (start, end) = (unicode.words(before).join(" ").replace("#", ""), unicode.words(after).join(" "))
  date = date_of(digits)
  expect tank_below(" ({start}{date}{end}") is none
  expect tank_below("{each("#", "### ", "# #\u{3000}")}{date}{end}") is none

  // It doesn't in any other comment.
  expect tank_below(" ({start}#{date}{end}") == tank_below(" ({start}")
  expect tank_below(" #{date}{end}") == "Reef"
  expect tank_below("#({start}{date}{end}") == "Reef"
}

test "what's nearly a date doesn't end an entry" (digits: [Digit; 8]) {
  (date, at) = (date_of(digits), each(0..10))
  for slip in ["", " ", "x", "/", ":", if date[at] == '-' { "0" } else { "-" }] {
    for start in [" Mon ", "# "] {
      expect tank_below("{start}{date[..at]}{slip}{date[at + 1..]}") == "Reef"
    }
  }
}
