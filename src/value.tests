fn parse(text: Str) -> Measured { read(text).0 }

test "each kind of value is read" {
  expect parse("7.20") == :exact(7.2)
  expect parse("0") == :exact(0)
  expect parse(each("<0.25", "< .25")) == :below(0.25)
  expect parse(">160") == :above(160)
  expect parse(each("0-0.25", "0 - 0.25", "0–0.25", "0 to 0.25")) == :between(0, 0.25)
}

test "what follows a value is left whole" {
  rest = each("", "ppm", " ppm as N", " total", " 000")
  expect read("{each("5", "<5", "> 5", "1 to 5")}{rest}").1 == rest
}

test "a value that no test could show is refused" {
  expect parse(each("<0", "<0.000")) fails :below_zero
  expect parse(each("20-10", "10-10")) fails :backward_range
}

test "a number is never read in part, or rounded" {
  expect parse(each("0,5", "1,000", "1.2.3", ".", "<", "<=5", "5-", "-5")) fails :bad_number
  expect parse(each("0.0000000001", "9223372037")) fails :bad_number
}

test "a number goes up to 9 billion, with up to 9 decimals" {
  expect parse(each("9000000000", "09000000000.000000000")) == :exact(9_000_000_000)
  expect parse("8999999999.999999999") == :exact(8_999_999_999.999999999)

  number = each("9000000001", "9000000000.000000001", "5.0000000000")
  expect parse("{each("", "<", ">", "1-")}{number}") fails :bad_number
}

test "a product prints in full" {
  expect multiply(0, 4.427).text() == "0"
  expect multiply(100, 1).text() == "100"
  expect multiply(0.25, 4.427).text() == "1.10675"
  expect multiply(0.000000001, 0.000000001).text() == "0.000000000000000001"

  largest: Factor = 9223372036.854775807
  expect multiply(largest, largest).text() == "85070591730234615847.396907784232501249"
}

test "a printed product reads back as the same number" (product: Product) {
  text = product.text()
  (whole, fraction) = text.cut('.')
  expect i128.parse(whole + (fraction else "").pad_end(18, '0')) == product.units
}
