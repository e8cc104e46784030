import ./factor_file

const sample_factors: Str = embed "../example/factors.csv"
const header = "kit,label,unit,lowest,tank,since\n"

fn rows_of(text: Str) -> List<Kit> { parse(text, factor_file.parse(sample_factors)).rows }

// Returns "accepted", or the line and the message that these rows are refused with.
fn verdict_on_rows(rows: Str) -> Text {
  _ = rows_of(header + rows) catch e { return "{e.line}: {e.message}" }
  "accepted"
}

test "the kits may come from a spreadsheet" {
  lines = [
    "\u{feff}kit, label, unit, lowest, tank, since, note",
    ",,,,,,",
    "Hach, Nitrate as N, MG/L, .5, Living  room, 2027-01-01,\"a present, from Ann\"",
    "strip,pH,,,,,",
  ]
  expect rows_of(lines.join(each("\r\n", "\r", "\u{2028}"))) == [
    Kit {
      name: Name("hach"),
      spelling: "Hach",
      quantity: Quantity("NO3-N", "mg/L"),
      lowest: 0.5,
      tank: Name("living room"),
      since: time.Date.of(2027, 1, 1),
    },
    Kit {
      name: Name("strip"),
      spelling: "strip",
      quantity: Quantity("pH", ""),
      lowest: none,
      tank: none,
      since: none,
    },
  ]
}

test "the header is required, and is enough" {
  expect rows_of(header).is_empty()
  expect rows_of(each("", "API,NO3,ppm,5,,", "kit,label,unit,lowest,since,tank")) fails SheetError {
    line: 1,
    message: "the header has to begin with kit,label,unit,lowest,tank,since",
  }
}

test "a row has the header's cells" {
  expect verdict_on_rows(each("API,NO3,ppm,5", "API,NO3,ppm,0,5,,2026-01-01"))
    == "2: a row needs as many cells as the header"
}

test "a kit's name is one word that a reading could give" {
  name = each("", "Red Sea", "Red\u{a0}Sea", "[API", "API]", "API#2")
  expect verdict_on_rows("{name},NO3,ppm,5,,") == "2: a kit's name is one word, with no [, ] or #"
}

test "a kit's label and unit need a row in the table" {
  quantity = each("nitrate,ppm", "NO3,ppb", "NO3,", "NO3,mg-N/L", "NO3,ppm as N", "Ca,ppm", ",")
  expect verdict_on_rows("API,{quantity},5,,")
    == "2: the table of factors has no row for this label and unit"
}

test "lowest is a number above zero" {
  lowest = each("0", "0.0", "-1", "<5", "ND", "5 ppm", "1e3", "\"0,5\"", "0.0000000001")
  expect verdict_on_rows("API,NO3,ppm,{lowest},,")
    .starts_with("2: lowest has to be blank, or above 0")
}

test "since is a real date, and a tank needs one" {
  since = each("2027-02-29", "2027-1-1", "1/1/2027", "2027-01-01 on")
  expect verdict_on_rows("API,NO3,ppm,5,,{since}")
    .starts_with("2: since has to be blank, or a real date")
  expect verdict_on_rows("API,NO3,ppm,5,Reef,") == "2: a row with a tank needs a date in since"
}

// Gives the verdict on two rows that have another test's between them, in both orders.
fn verdict_on_pair(a: Str, b: Str) -> Text {
  (first, second) = each((a, b), (b, a))
  verdict_on_rows("{first}\nAPI,pH,,,,2027-01-01\n{second}")
}

test "two kits can't start on one day in one tank" {
  (tank, same_tank) = each(("", ""), ("Étang  nord", "E\u{301}TANG Nord"))
  expect verdict_on_pair(
    "API,NO3,ppm,5,{tank},2027-01-01",
    "{each("API,NO3,ppm,5", "Hach,NO3-N,mg/L,0.5")},{same_tank},2027-01-01",
  ) == "4: an earlier row for this test has the same tank and since"
}

test "a kit reads a test in one way" {
  other = each("NO3-N,ppm,5", "NO3,mg/L,5", "NO3,ppm,2.5", "NO3,ppm,")
  expect verdict_on_pair("API,NO3,ppm,5,,2026-01-01", "api,{other},,{each("", "2027-01-01")}")
    == "4: an earlier row gives this kit another basis, unit or lowest for this test"
}

test "a test's dated rows can't have a tank only sometimes" {
  since = each("2026-01-01", "2027-01-01")
  expect verdict_on_pair("API,NO3,ppm,5,,2026-01-01", "Hach,NO3-N,mg/L,0.5,Reef,{since}")
    == "4: either all of a test's dated rows have a tank, or none does"
}

test "rows that leave no doubt are accepted" {
  other = each(
    "api,nitrate ion,PPM,5.0,Pond,2026-01-01",
    "API,NO3,ppm,5,,",
    "Hach,NO3-N,mg/L,0.5,Reef,2026-01-02",
    "shop,NO3-N,mg/L,,,",
    "API,ammonia,ppm,0.25,,2026-01-01",
  )
  expect verdict_on_pair("API,NO3,ppm,5,Reef,2026-01-01", other) == "accepted"
  expect verdict_on_pair("shop,NO3,ppm,,,", each("shop,NO3,ppm,,,", "lab,NO3-N,ppm,,,"))
    == "accepted"
}
