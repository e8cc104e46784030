// Takes each quantity as "LABEL,UNIT".
fn row(from: Str, factor: Factor, to: Str) -> Conversion {
  (from_label, from_unit) = from.cut(',')
  (to_label, to_unit) = to.cut(',')
  caption = Caption { label: to_label, unit: to_unit else "" }
  source = Quantity(from_label, from_unit else "")
  Conversion { source, factor, target: Quantity(caption.label, caption.unit), caption }
}

fn table_of(rows: [Conversion]) -> Table {
  var factors = Table()
  for conversion in rows { factors.add(conversion) }
  factors
}

fn nitrate_table() -> Table {
  table_of([row("NO3,ppm", 1, "NO3,mg/L"), row("NO3-N,ppm", 4.427, "NO3,mg/L")])
}

fn converted(line: Str) -> Text {
  :exact(product) = nitrate_table().convert(reading.parse(line)).value else panic("it's exact")
  product.text()
}

test "the same number converts differently under each label" {
  expect converted("NO3 10 ppm") == "10"
  expect converted("NO3-N 10 ppm") == "44.27"
  expect converted("NO3 10 ppm as N") == "44.27"
}

test "a reading isn't converted by a row that's only nearly its own" {
  expect converted("nitrate 10 ppm") fails Unconverted.unclear_basis
  expect converted(each("NO3 10", "NO3 10 mg-N/L", "NO2 10 ppm")) fails Unconverted.no_factor
}

test "a table can't give unclear nitrate a basis" {
  expect table_of([row("nitrate,ppm", 1, "NO3,ppm")]) fails :unclear_label
  expect table_of([row("NO3,ppm", 1, "nitrate,ppm")]) fails :unclear_label
  expect table_of([row("nit,ppm", 1, "NO3,ppm")]) fails :changes_test
  expect table_of([row("NO3-N,ppm", 1, "N,ppm")]) fails :changes_test
}

test "a factor that would confuse the two kinds of nitrate is refused" {
  wrong = each(
    row("NO3-N,ppm", 1, "NO3,mg/L"),
    row("NO3-N,mg/L", 0.2259, "NO3,mg/L"),
    row("NO3,ppm", 4.427, "NO3-N,ppm"),
    row("NO3,ppm", 4.427, "NO3,mg/L"),
  )
  expect table_of([wrong]) fails :wrong_nitrate_factor(_)
}

test "sound factors are accepted" {
  sound = each(
    row("NO3,mg/L", 0.2259, "NO3-N,mg/L"),
    row("NO3-N,ppm", 4.54, "NO3,mg/L"),
    row("NO3-N,mmol/L", 1, "NO3,mmol/L"),
    row("pH", 1, "pH"),
  )
  expect table_of([sound]).rows == [sound]
}

test "a table can't contradict itself" {
  expect table_of([row("KH,dKH", 17.848, "KH,dKH")]) fails :changes_itself
  expect table_of([row("KH,ppm", 0.056, "KH,dKH"), row("kh,PPM", 0.05, "KH,dKH")]) fails :repeated
}

test "a table gives each test one target" {
  rows = each(
    [row("KH,ppm", 1, "KH,ppm"), row("KH,dKH", 1, "KH,dKH")],
    [row("KH,ppm", 0.056, "KH,dKH"), row("alk,meq/L", 50, "KH,ppm")],
    [row("alk,ppm", 1, "KH,ppm"), row("KH,ppm", 1, "hardness,ppm")],
    [row("NO3,ppm", 1, "NO3,ppm"), row("NO3-N,ppm", 1, "NO3-N,ppm")],
    [row("NO3,ppm", 1, "NO3,mg/L"), row("NO3,mg/L", 1, "NO3,mg/l")],
  )
  expect table_of(rows) fails :second_target
}
