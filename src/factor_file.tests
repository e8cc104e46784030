const sample: Str = embed "../example/factors.csv"
const header = "label,unit,multiply_by,to_label,to_unit\n"

// Returns "accepted", or the line and the message that the table is refused with.
fn verdict_on_table(text: Str) -> Text {
  _ = parse(text) catch e { return "{e.line}: {e.message}" }
  "accepted"
}

test "the sample table is sound" { expect parse(sample).rows.size == 19 }

test "a table may come from a spreadsheet" {
  text =
    "\u{feff}label, unit, multiply_by, to_label, to_unit\r\n,,,,\r\nNO3-N, ppm, 4.43, NO3, mg/L\r\n"
  expect parse(text).rows == [
    Conversion {
      source: Quantity("NO3-N", "ppm"),
      factor: 4.43,
      target: Quantity("NO3", "mg/L"),
      caption: Caption { label: "NO3", unit: "mg/L" },
    },
  ]
}

test "the header is required" {
  expect verdict_on_table(each("", "pH,,1,pH,\n", "to_label,to_unit,multiply_by,label,unit\n"))
    == "1: the header has to begin with label,unit,multiply_by,to_label,to_unit"
}

test "a factor has to be a number above zero" {
  factor = each("0", "-1", "", "one", "0.0000000001", "\"4,4\"")
  expect verdict_on_table("{header}KH,ppm,{factor},KH,dKH")
    .starts_with("2: multiply_by has to be above 0")
}

test "a factor is written as a number in the diary is" {
  factor = each("1e3", "1E-3", "+1", "9000000001", "1.0000000000")
  expect verdict_on_table("{header}KH,ppm,{factor},KH,dKH")
    .starts_with("2: multiply_by has to be above 0")
  expect verdict_on_table("{header}KH,ppm,{each("9000000000", "0.000000001", ".5")},KH,dKH")
    == "accepted"
}

test "a bad row is refused with its line" {
  expect verdict_on_table("{header}pH,,1,pH,\n\nNO3-N,ppm,1,NO3,ppm")
    == "4: this factor would confuse NO3 with NO3-N: expected one from 4 to 5"
  expect verdict_on_table("{header}NO3,mg/L as N,1,NO3,mg/L").starts_with("2: a unit is one word")
  expect verdict_on_table("{header}pH,,1,,") == "2: a row needs a label and a to_label"
  expect verdict_on_table("{header}NO3-N,ppm,4,427,NO3,ppm")
    == "2: a row needs as many cells as the header"
  expect verdict_on_table("{header}pH,,1,pH,\n\"KH").starts_with("3: ")
}

test "ppb of nitrogen can't pass for ppb of the ion" {
  expect verdict_on_table("{header}NO3,ppb,0.001,NO3,mg/L\nNO3-N,ppb,0.001,NO3,mg/L")
    == "3: this factor would confuse NO3 with NO3-N: expected one from 0.004 to 0.005"
  expect verdict_on_table("{header}NO3,gpg,17.1,NO3,mg/L\nNO3-N,gpg,17.1,NO3,mg/L")
    == "3: beside an earlier row's, this factor would confuse NO3 with NO3-N"
}

test "each way that rows can go wrong has its own message" {
  expect verdict_on_table("{header}nitrate,ppm,1,NO3,ppm")
    == "2: a nitrate label has to give its basis, NO3 or NO3-N, and its unit can't name the other"
  expect verdict_on_table("{header}NO3-N,ppm,1,N,ppm")
    == "2: nitrate can only be converted to and from nitrate"
  expect verdict_on_table("{header}pH,,2,pH,")
    == "2: the factor from a label and unit to themselves has to be 1"
  expect verdict_on_table("{header}pH,,1,pH,\nPH,,1,pH,")
    == "3: an earlier row has the same label and unit"
  expect verdict_on_table("{header}KH,ppm,1,KH,ppm\nKH,dKH,1,KH,dKH")
    == "3: an earlier row gives this test another to_label or to_unit"
}

test "mg-N/L is never taken for a weight of the ion" {
  row = each(
    "NO3,mg-N/L,1,NO3,mg/L",
    "NO3-N,mg-N/L,1,NO3,mg/L",
    "NO3-N,mg-N/L,4.427,NO3,mg-N/L",
    "NO3,ppm,1,NO3-N,mg-N/L",
    "NO3-N,mg-NO3/L,4.427,NO3,mg/L",
  )
  expect verdict_on_table("{header}{row}").starts_with("2: ")
}

test "a table's lines may end in CR" {
  expect parse(sample.replace("\n", "\r")).rows == parse(sample).rows
}

test "a decimal comma can't fill in for a note that was left out" {
  expect verdict_on_table("{sample}alk,meq/L,2,8,alk,dKH").starts_with("21: to_label is a number")
}

type Digits = Int where 0 <= it <= 999_999_999

test "a factor with a comma is refused, whatever follows it" (before: Digits, after: Digits) {
  (source, target) = each(("alk,meq/L", "KH,dKH"), ("pH,", "acidity,"), ("NO3-N,ppm", "NO3,ppm"))
  factor = "{before}{each(",", ", ", ",0", ",000,")}{after}{each("", ".5")}"
  heading = "{header.trim()}{",note".repeat(each(0..3))}"
  expect parse("{heading}\n{source},{factor},{target}{",note".repeat(each(0..3))}") fails
}

test "a row with no companion is told which to add" {
  (row, companion, factor) = each(
    ("NO3-N,,4.427,NO3,mg/L", "NO3,,FACTOR,NO3,mg/L", "1"),
    ("NO3-N,mg-N/dm3,4.427,NO3,mg/L", "NO3,mg/dm3,FACTOR,NO3,mg/L", "1"),
    ("NO3,ppm,0.0132,Nitrate as N,gpg", "Nitrate as N,ppm,FACTOR,Nitrate as N,gpg", "0.0584"),
  )
  text = "{header}pH,,1,pH,\n\n,,,,\n{row}\nKH,dKH,1,KH,dKH\n"
  expect verdict_on_table(text)
    == "5: nothing checks this factor between NO3 and NO3-N: add the row {companion}, with its true factor"
  expect verdict_on_table(text + companion.replace("FACTOR", factor)) == "accepted"
}

// A size is in mg/L or mmol/L. Two units can be compared just if they're of one family.
table Unit    | spelled: Str | size: F64 | is_weight: Bool | family: Str {
  ppm         | "ppm"        | 1.0       | true            | "known"
  ppb         | "ppb"        | 0.001     | true            | "known"
  millimole   | "mmol/L"     | 1.0       | false           | "known"
  nanomole    | "nmol/L"     | 1e-6      | false           | "nmol/L"
  equivalent  | "µeq/L"      | 0.001     | false           | "known"
  nanomolar   | "nM"         | 1e-6      | false           | "nM"
  grain       | "gpg"        | 17.118    | true            | "gpg"
  unspecified | ""           | 1.0       | true            | ""
}

table Basis | label: Str | molar_mass: F64 {
  ion       | "NO3"      | 62.004
  nitrogen  | "NO3-N"    | 14.007
}

// One side of a row: the label and unit that it converts from, or to.
data Side { basis: Basis, unit: Unit }

fn Side.cells(self) -> Text { "{@basis.label},{@unit.spelled}" }

fn Side.millimoles(self) -> F64 {
  if @unit.is_weight { @unit.size / @basis.molar_mass } else { @unit.size }
}

// Each factor is the true one, but for that of `mistaken`, which is off by `error`.
fn table_text(sources: [Side], output: Side, mistaken: Side? = none, error: F64 = 1.0) -> Text {
  rows = sources.map(side => {
    factor = side.millimoles() / output.millimoles() * if side == mistaken { error } else { 1.0 }
    "{side.cells()},{factor.to_fixed(9)},{output.cells()}\n"
  })

  header + rows.join("")
}

fn without_repeats(drawn: [Side]) -> List<Side> {
  var sources = List<Side>()
  for side in drawn { sources.push_unique(side) }
  sources
}

test "a factor that's off by the basis is refused in any table" (drawn: List<Side>, output: Side) {
  sources = without_repeats(drawn)
  for mistaken in sources.filter(side => side.basis != output.basis) {
    for error in [4.427, 0.2259] {
      expect parse(table_text(sources, output, mistaken, error)) fails
    }
  }
}

test "true factors are refused just at the first that can't be checked" (
  drawn: List<Side>,
  output: Side,
) {
  sources = without_repeats(drawn)
  families =
    (sources + [output]).filter(side => side.basis == output.basis).map(side => side.unit.family)
  match sources.find_where(side => not families.has(side.unit.family)) {
    none => expect parse(table_text(sources, output)).rows.size == sources.size
    some(at) => expect verdict_on_table(table_text(sources, output)).starts_with("{at + 2}: ")
  }
}

// The units that aren't a scale's are there to be left alone.
table Degrees     | spelled: Str | scale: Str? {
  f               | "F"          | "F"
  sign_f          | "°F"         | "F"
  deg_f           | "degF"       | "F"
  fahrenheit      | "Fahrenheit" | "F"
  c               | "C"          | "C"
  sign_c          | "°C"         | "C"
  deg_c           | "degC"       | "C"
  celsius         | "Celsius"    | "C"
  french_hardness | "°fH"        | none
  millicoulomb    | "mC"         | none
  unspecified     | ""           | none
}

fn in_cases(text: Str, is_upper: [Bool]) -> Text {
  var typed = ""
  for at, char in text.char_list() {
    typed.push_char(if is_upper.get(at) == true { char.upper_ascii() } else { char.lower_ascii() })
  }

  typed
}

test "a row is refused just if it goes between temperature scales" (is_upper: [Bool; 10]) {
  (label, to_label) = each(("temp", "temp"), ("Water", "heater"), ("NO3", "NO3"))
  for from in Degrees.all {
    for to in Degrees.all {
      (unit, to_unit) =
        (in_cases(from.spelled, is_upper), in_cases(to.spelled, is_upper.reversed()))
      answer = verdict_on_table("{header}{label},{unit},1,{to_label},{to_unit}")
      if from.scale is not none and to.scale is not none and from.scale != to.scale {
        expect answer
          == "2: no factor converts between Fahrenheit and Celsius, since their zeros differ"
      } else {
        expect answer == "accepted"
      }
    }
  }
}

test "℉ and ℃ are °F and °C" {
  expect verdict_on_table("{header}temp,℃,1.8,temp,℉").contains("Celsius")
}
