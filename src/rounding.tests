fn converted(text: Str) -> Value<Product> { value.scale(value.read(text).0, 1) }

fn expect_rounded(before: Str, decimals: Decimals?, after: Str) {
  expect round(converted(before), decimals) == converted(after)
}

test "a number goes to the nearest, and a half goes up" {
  (before, after) = each(("7.25", "7.3"), ("7.35", "7.4"), ("7.249999999", "7.2"), ("9.95", "10"))
  sign = each("", "<", ">", "1-")
  expect_rounded("{sign}{before}", 1, "{sign}{after}")
  expect_rounded("{before}-20", 1, "{after}-20")
  expect_rounded("{sign}{before}", none, "{sign}{before}")
}

test "an upper bound goes up if the nearest is zero" {
  expect_rounded(each("<0.000000001", "<0.25", "<0.5", "<1.4"), 0, "<1")
  expect_rounded("<0.02", 1, "<0.1")
  expect_rounded("<0.02", 2, "<0.02")
}

test "a range goes outward if its ends would meet" {
  expect_rounded(each("7.2-7.4", "7.6-7.8", "7-7.4", "7.5-8", "7.4-7.5"), 0, "7-8")
  expect_rounded("6.8-7.2", 0, "6-8")
  expect_rounded("0-0.02", 1, "0-0.1")
}

test "any other number may round to zero" {
  expect_rounded("0.25", 0, "0")
  expect_rounded(">0.25", 0, ">0")
  expect_rounded("0.25-0.5", 0, "0-1")
}
