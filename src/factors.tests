// Takes each quantity as "LABEL,UNIT".
fn row(from: Str, factor: Factor, to: Str) -> Conversion {
  (from_label, from_unit) = from.cut(',')
  (to_label, to_unit) = to.cut(',')
  caption = Caption { label: to_label, unit: to_unit else "" }
  source = Quantity(from_label, from_unit else "")
  Conversion { source, factor, target: Quantity(caption.label, caption.unit), caption }
}

fn table_of(rows: [Conversion]) -> Table {
  var factors = Table()
  for conversion in rows { factors.add(conversion) }
  factors
}

fn nitrate_table() -> Table {
  table_of([row("NO3,ppm", 1, "NO3,mg/L"), row("NO3-N,ppm", 4.427, "NO3,mg/L")])
}

fn converted(line: Str) -> Text {
  :exact(product) = nitrate_table().convert(reading.parse(line)).value else panic("it's exact")
  product.text()
}

test "the same number converts differently under each label" {
  expect converted("NO3 10 ppm") == "10"
  expect converted("NO3-N 10 ppm") == "44.27"
  expect converted("NO3 10 ppm as N") == "44.27"
}

test "a reading isn't converted by a row that's only nearly its own" {
  expect converted(each("nitrate 10 ppm", "NO3 10 mg-N/L")) fails Unconverted.unclear_basis
  expect converted(each("NO3 10", "NO3-N 10 mg-N/L", "NO2 10 ppm")) fails Unconverted.no_factor
}

test "a table can't give unclear nitrate a basis" {
  expect table_of([row("nitrate,ppm", 1, "NO3,ppm")]) fails :unclear_label
  expect table_of([row("NO3,ppm", 1, "nitrate,ppm")]) fails :unclear_label
  expect table_of([row("nit,ppm", 1, "NO3,ppm")]) fails :changes_test
  expect table_of([row("NO3-N,ppm", 1, "N,ppm")]) fails :changes_test
}

test "a factor that would confuse the two kinds of nitrate is refused" {
  wrong = each(
    row("NO3-N,ppm", 1, "NO3,mg/L"),
    row("NO3-N,mg/L", 0.2259, "NO3,mg/L"),
    row("NO3,ppm", 4.427, "NO3-N,ppm"),
    row("NO3,ppm", 4.427, "NO3,mg/L"),
    row("NO3-N,ppb", 0.001, "NO3,mg/L"),
    row("NO3-N,ppm", 1000, "NO3,µg/L"),
    row("NO3-N,mmol/L", 14.007, "NO3,mg/L"),
    row("NO3,µM", 0.062, "NO3-N,mg/L"),
    row("NO3-N,mg/L", 0.01613, "NO3,mmol/L"),
    row("NO3-N,nmol/L", 4.427, "NO3,nmol/L"),
    row("NO3-N,gpg", 1, "NO3,gpg"),
    row("NO3-N", 1, "NO3"),
  )
  expect table_of([wrong]) fails :wrong_nitrate_factor(_)
}

test "sound factors are accepted" {
  sound = each(
    row("NO3,mg/L", 0.2259, "NO3-N,mg/L"),
    row("NO3-N,ppm", 4.54, "NO3,mg/L"),
    row("NO3-N,mmol/L", 1, "NO3,mmol/L"),
    row("NO3-N,nmol/L", 1, "NO3,nmol/L"),
    row("NO3-N,gpg", 4.427, "NO3,gpg"),
    row("NO3,gpg", 17.118, "NO3,mg/L"),
    row("pH", 1, "pH"),
  )
  expect table_of([sound]).rows == [sound]
}

// A size is in grams or moles to the liter.
table Unit        | spelled: Str | size: F64 | is_weight: Bool {
  ppb             | "ppb"        | 1e-6      | true
  microgram       | "µg/L"       | 1e-6      | true
  ppm             | "ppm"        | 1e-3      | true
  milligram       | "mg/L"       | 1e-3      | true
  milligram_kg    | "mg/kg"      | 1e-3      | true
  gram            | "g/L"        | 1.0       | true
  micromole       | "µmol/L"     | 1e-6      | false
  micromole_kg    | "µmol/kg"    | 1e-6      | false
  micromolar      | "µM"         | 1e-6      | false
  microequivalent | "µeq/L"      | 1e-6      | false
  millimole       | "mmol/L"     | 1e-3      | false
  millimolar      | "mM"         | 1e-3      | false
  milliequivalent | "meq/L"      | 1e-3      | false
  mole            | "mol/L"      | 1.0       | false
}

fn moles_in_one(label: Str, unit: Unit) -> F64 {
  if not unit.is_weight { return unit.size }
  unit.size / if label == "NO3" { 62.004 } else { 14.007 }
}

fn factor_near(number: F64) -> Factor {
  value.NinePlaces.from_float(number, :half_even) else panic("it's within 9 billion")
}

test "between known units the true factor is accepted, and not one that's off by the basis" {
  (from, from_unit) = (each("NO3", "NO3-N"), each(Unit.all))
  (to, to_unit) = (each("NO3", "NO3-N"), each(Unit.all))
  source = "{from},{from_unit.spelled.replace("µ", each("µ", "u"))}"
  target = "{to},{to_unit.spelled}"
  exact = moles_in_one(from, from_unit) / moles_in_one(to, to_unit)

  expect table_of([row(source, factor_near(exact), target)]) succeeds
  expect table_of([row(source, factor_near(exact * each(4.427, 0.2259)), target)]) fails
}

// The ways that a unit can name a basis, where @ is the basis.
table Marking     | at_start: Str | before_slash: Str | at_end: Str {
  hyphen_first    | "@-"          | ""                | ""
  joined_first    | "@"           | ""                | ""
  bracketed_first | "(@)"         | ""                | ""
  hyphen          | ""            | "-@"              | ""
  joined          | ""            | "@"               | ""
  bracketed       | ""            | "(@)"             | ""
  hyphen_last     | ""            | ""                | "-@"
  joined_last     | ""            | ""                | "@"
  bracketed_last  | ""            | ""                | "(@)"
  worded_last     | ""            | ""                | "_as_@"
}

table Mark          | spelled: Str       | label: Str {
  symbol            | "N"                | "NO3-N"
  element           | "nitrogen"         | "NO3-N"
  formula_n         | "NO₃-N"            | "NO3-N"
  nitrogen_in_words | "nitrate-nitrogen" | "NO3-N"
  formula           | "NO3"              | "NO3"
  ion_in_words      | "nitrate"          | "NO3"
}

fn marked(unit: Unit, marking: Marking, mark: Mark) -> Text {
  (amount, per) = unit.spelled.cut('/')
  slash = per.map(volume => "/{volume}") else ""
  pattern = "{marking.at_start}{amount}{marking.before_slash}{slash}{marking.at_end}"
  pattern.replace("@", mark.spelled)
}

test "a unit that names a basis is held to it, on either side of a row" {
  (unit, mark) = (each(Unit.all), each(Mark.all))
  spelled = marked(unit, each(Marking.all), mark).replace("µ", each("µ", "u"))
  if spelled is "Ng/L" | "Nmol/L" { return }  // Case doesn't matter, so these are nano.

  for label in ["NO3", "NO3-N"] {
    for other in ["NO3", "NO3-N"] {
      exact = moles_in_one(mark.label, unit) / moles_in_one(other, :ppm)
      for error in [1.0, 4.427, 0.2259] {
        is_sound = label == mark.label and error == 1.0
        from_it = row("{label},{spelled}", factor_near(exact * error), "{other},mg/L")
        to_it = row("{other},mg/L", factor_near(error / exact), "{label},{spelled}")
        expect (is_accepted(from_it), is_accepted(to_it)) == (is_sound, is_sound)
      }
    }
  }
}

fn is_accepted(conversion: Conversion) -> Bool {
  _ = table_of([conversion]) catch _ { return false }
  true
}

test "beside an unknown unit, nitrate rows are checked against each other" {
  wrong = each(
    [row("NO3,gpg", 17.118, "NO3,mg/L"), row("NO3-N,gpg", 17.118, "NO3,mg/L")],
    [row("NO3,gpg", 75.78, "NO3,mg/L"), row("NO3-N,gpg", 17.118, "NO3,mg/L")],
    [row("NO3", 1, "NO3,mg/L"), row("NO3-N", 1, "NO3,mg/L")],
    [row("NO3,ppm", 0.0584, "NO3,gpg"), row("NO3-N,ppb", 0.0000584, "NO3,gpg")],
    [row("NO3,nmol/L", 0.000062, "NO3,ppm"), row("NO3-N,nmol/L", 0.000274, "NO3,ppm")],
  )
  expect table_of(each(copy wrong[..], wrong.reversed())) fails :nitrate_factors_disagree

  sound = each(
    [row("NO3,gpg", 17.118, "NO3,mg/L"), row("NO3-N,gpg", 75.78, "NO3,mg/L")],
    [row("NO3,ppm", 0.0584, "NO3,gpg"), row("NO3-N,ppb", 0.000259, "NO3,gpg")],
    [row("NO3,nmol/L", 0.000062, "NO3,ppm"), row("NO3-N,nmol/L", 0.000062, "NO3,ppm")],
  )
  expect table_of(each(copy sound[..], sound.reversed())) succeeds
}

test "a table can't contradict itself" {
  expect table_of([row("KH,dKH", 17.848, "KH,dKH")]) fails :changes_itself
  expect table_of([row("KH,ppm", 0.056, "KH,dKH"), row("kh,PPM", 0.05, "KH,dKH")]) fails :repeated
}

test "a table gives each test one target" {
  rows = each(
    [row("KH,ppm", 1, "KH,ppm"), row("KH,dKH", 1, "KH,dKH")],
    [row("KH,ppm", 0.056, "KH,dKH"), row("alk,meq/L", 50, "KH,ppm")],
    [row("alk,ppm", 1, "KH,ppm"), row("KH,ppm", 1, "hardness,ppm")],
    [row("NO3,ppm", 1, "NO3,ppm"), row("NO3-N,ppm", 1, "NO3-N,ppm")],
    [row("NO3,ppm", 1, "NO3,mg/L"), row("NO3,mg/L", 1, "NO3,mg/l")],
  )
  expect table_of(rows) fails :second_target
}
