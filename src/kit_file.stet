// Reads the test kits from CSV.
import time
import unicode
import ./factors { Table }
import ./kits { Clash, Kit, Kits, Name }
import ./quantity { Quantity }
import ./sheet { SheetError }
import ./value { Limit }

const columns: List<Text> = ["kit", "label", "unit", "lowest", "tank", "since"]

type CellError = bad_name | no_factor | bad_lowest | bad_since | undated_tank

// One bad row refuses the whole file, since without it a reading could go to another kit.
pub fn parse(text: Str, conversions: Table) -> Kits {
  var described = Kits()
  sheet.for_each_row(text, columns, (line, cells) => {
    described.add(parse_row(cells, conversions)) catch e {
      message = match e {
        CellError(error) => cell_message(error)
        Clash(error) => clash_message(error)
      }

      fail SheetError { line, message }
    }
  })

  described
}

fn parse_row(cells: [Text], conversions: Table) -> Kit {
  claim if succeeds {
    cells is [name, label, unit, lowest, tank, since, ..]
      and result.name == Name(name)
      and result.spelling == name
      and result.quantity == Quantity(label, unit)
      and conversions.has_factor(result.quantity)
      and (result.lowest is none) == (lowest == "")
      and result.lowest?.units == value.billionths(lowest)
      and (if tank == "" { result.tank is none } else { result.tank == Name(tank) })
      and (result.since is none) == (since == "")
      and result.since == time.Date.parse(since)
  }

  [name, label, unit, lowest, tank, since, ..] = cells else panic("a row fills the header")
  if unicode.words(name).size != 1 or name.has('[') or name.has(']') or name.has('#') {
    fail CellError.bad_name
  }

  quantity = Quantity(label, unit)
  if conversions.factor_of(quantity) is none { fail CellError.no_factor }

  limit = parse_limit(lowest)
  if limit is none and not lowest.is_empty() { fail CellError.bad_lowest }

  date = time.Date.parse(since)
  if date is none and not since.is_empty() { fail CellError.bad_since }
  if date is none and not tank.is_empty() { fail CellError.undated_tank }

  Kit {
    name: Name(name),
    spelling: name,
    quantity,
    lowest: limit,
    tank: if tank.is_empty() { none } else { Name(tank) },
    since: date,
  }
}

fn parse_limit(text: Str) -> Limit? { Limit.of(try value.parse_amount(text)) }

table cell_message(error: CellError) -> Text {
  :bad_name     => "a kit's name is one word, with no [, ] or #"
  :no_factor    => "the table of factors has no row for this label and unit"
  :bad_lowest   => "lowest has to be blank, or above 0 and up to 9 billion, in plain digits with at most 9 decimals"
  :bad_since    => "since has to be blank, or a real date (YYYY-MM-DD)"
  :undated_tank => "a row with a tank needs a date in since"
}

table clash_message(error: Clash) -> Text {
  :kit_differs  => "an earlier row gives this kit another basis, unit or lowest for this test"
  :same_start   => "an earlier row for this test has the same tank and since"
  :one_has_tank => "either all of a test's dated rows have a tank, or none does"
}
