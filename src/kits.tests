import ./factor_file
import ./kit_file

fn sample_table() -> Table {
  rows = [
    "label,unit,multiply_by,to_label,to_unit",
    "NO3,ppm,1,NO3,mg/L",
    "NO3,mg/L,1.0,NO3,mg/L",
    "NO3,ppb,0.001,NO3,mg/L",
    "NO3,,0.001,NO3,mg/L",
    "NO3-N,mg/L,4.427,NO3,mg/L",
    "NO3-N,mg-N/L,4.427,NO3,mg/L",
    "NO3,mmol/L,62,NO3,mg/L",
    "NO3-N,mmol/L,62,NO3,mg/L",
    "pH,,1,pH,",
  ]
  factor_file.parse(rows.join("\n"))
}

fn kits_of(rows: [Str]) -> Kits {
  kit_file.parse("kit,label,unit,lowest,tank,since\n{rows.join("\n")}", sample_table())
}

fn name_in_use(described: Kits, label: Str, day: Str, tank: Str) -> Text? {
  date = time.Date.parse(day) else panic("it's a date")
  described.in_use(Quantity(label, "").label, date, Name(tank))?.spelling
}

test "the kit in use is the latest to have started, in whatever order they're listed" {
  rows = [
    "old,NO3,ppm,,,2026-01-01",
    "new,NO3-N,mg/L,,,2027-01-01",
    "future,NO3,ppm,,,9999-12-31",
    "undated,NO3,ppm,,,",
    "drops,pH,,,,2026-06-01",
  ]
  turn = each(0..5)
  turned = rows[turn..] + rows[..turn]
  described = kits_of(each(copy turned[..], turned.reversed()))
  for label in ["nitrate", "NO3", "NO3-N", "NO3 (N)"] {
    expect name_in_use(described, label, "2025-12-31", "Reef") is none
    expect name_in_use(described, label, "2026-12-31", "Reef") == "old"
    expect name_in_use(described, label, "2027-01-01", "Reef") == "new"
  }

  expect name_in_use(described, "PH", "2027-01-01", "Reef") == "drops"
  expect name_in_use(described, "nitrite", "2027-01-01", "Reef") is none
}

test "a kit with a tank is in use only there" {
  described = kits_of(["API,NO3,ppm,,Tank #2,2026-01-01", "Hach,NO3-N,mg/L,,Étang,2027-01-01"])
  expect name_in_use(described, "NO3", "2027-01-03", "tank \u{a0}#2") == "API"
  expect name_in_use(described, "NO3", "2027-01-03", "éTANG") == "Hach"
  expect name_in_use(described, "NO3", "2026-01-03", "Étang") is none
  expect name_in_use(described, "NO3", "2027-01-03", each("Tank", "Tank#2", "Tank #²")) is none
}

test "a named kit needs a row for the test" {
  described = kits_of(["API,pH,,,,", "Api,NO3,ppm,,Reef,9999-01-01", "api,NO3,ppm,,,"])
  expect described.named(Name("aPI"), :bare_nitrate)?.spelling == "Api"
  expect described.named(Name("API"), :other("ammonia")) is none
  expect described.named(Name(each("AP", "")), :other("ph")) is none
}

// Takes the kit as "LABEL,UNIT,LOWEST".
fn completed(kit: Str, line: Str) -> Reading {
  kits_of(["kit,{kit},,"]).rows[0].complete(reading.parse_shorthand(line), sample_table())
}

test "a kit gives the basis and the unit that are left out" {
  line = each("nitrate 10", "Nitrates: 10", "nitrate 10 mg/L")
  expect completed("NO3,mg/L,5", line) == reading.parse("NO3 10 mg/L")
  expect completed("NO3-N,mg/L,5", line) == reading.parse("NO3-N 10 mg/L")
  expect completed("NO3-N,mg-N/L,5", "nitrate as N 10") == reading.parse("NO3-N 10 mg-N/L")
  expect completed("pH,,6", "pH 7") == reading.parse("pH 7")
}

test "a kit doesn't settle any other unclear label" {
  line = each("NO3 (N) 10", "nitrat 10", "NO3 10 mg-N/L", "nitrates 10 mg/L as N", "NO2+NO3 ND")
  expect completed(each("NO3,mg/L,5", "NO3-N,mg/L,5"), line) fails Unconverted.unclear_basis
}

test "a reading can't contradict its kit's basis, even where the factors agree" {
  expect completed(
    "NO3,mg/L,5",
    each("NO3-N 10", "nitrate 10 mg/L as N", "nitrate 10 mg-N/L"),
  ) fails KitError.other_basis
  expect completed(
    "NO3-N,mg-N/L,5",
    each("NO3 10", "nitrate ion ND", "nitrate 10 mg-NO3/L"),
  ) fails KitError.other_basis
  expect completed("NO3,mmol/L,", "NO3-N 10 mmol/L") fails KitError.other_basis
}

test "another unit needs the same factor as the kit's" {
  expect completed("NO3,ppm,5", "nitrate 3 mg/L") == reading.parse("NO3 <5 mg/L")
  expect completed("NO3,,5", "nitrate 7 ppb") == reading.parse("NO3 7 ppb")

  (kit, written) = (each("NO3,ppm,5", "NO3,ppm,"), each("9000", "<1", "1-2"))
  expect completed(kit, "NO3 {written} ppb") fails KitError.wrong_unit
  expect completed(kit, "NO3 {written} gpg") fails Unconverted.no_factor
}

test "ND, and a single number under the limit, become the limit as a bound" {
  expect completed("NO3,ppm,5", "NO3 {each("ND", "0", "4.999999999")}").value == :below(5)
}

test "any other value stays as it's written" {
  line = "NO3 {each("5", "5.000000001", "<1", "<10", ">0", "0-1", "2-10")} ppm"
  expect completed("NO3,ppm,5", line) == reading.parse(line)
}

test "with no limit, a number stays exact, and ND is refused" {
  expect completed("NO3,ppm,", "NO3 0").value == :exact(0)
  expect completed("NO3,ppm,", "NO3 ND") fails KitError.no_limit
}
