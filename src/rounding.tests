fn converted(text: Str) -> Value<Product> { value.scale(value.read(text).0, 1) }

fn expect_rounded(before: Str, decimals: Decimals?, after: Str) {
  expect round(converted(before), decimals) == converted(after)
}

test "an exact number goes to the nearest, and a half goes up" {
  (before, after) = each(("7.25", "7.3"), ("7.35", "7.4"), ("7.249999999", "7.2"), ("9.95", "10"))
  expect_rounded(before, 1, after)
}

test "a high goes up, and a low goes down" {
  (number, down, up) = each(
    ("7.25", "7.2", "7.3"),
    ("7.35", "7.3", "7.4"),
    ("7.249999999", "7.2", "7.3"),
    ("9.95", "9.9", "10"),
    ("7.2", "7.2", "7.2"),
  )
  expect_rounded("<{number}", 1, "<{up}")
  expect_rounded("1-{number}", 1, "1-{up}")
  expect_rounded(">{number}", 1, ">{down}")
  expect_rounded("{number}-20", 1, "{down}-20")
}

test "with no count of decimals, nothing is rounded" {
  text = "{each("", "<", ">", "1-")}{each("7.25", "7.35", "7.249999999", "9.95")}"
  expect_rounded(text, none, text)
}

test "a narrow range stays open" {
  expect_rounded(each("7.2-7.4", "7.6-7.8", "7-7.4", "7.5-8", "7.4-7.5"), 0, "7-8")
  expect_rounded("6.8-7.2", 0, "6-8")
  expect_rounded("0-0.02", 1, "0-0.02")
}

test "a number under one step is left as it is" {
  text = "{each("", "<", ">", "0-")}{each("0.000000001", "0.25", "0.5", "0.999999999")}"
  expect_rounded(text, 0, text)
  expect_rounded("0.25-0.5", 0, "0.25-0.5")
  expect_rounded("<0.02", 1, "<0.02")
}

test "rounding begins at one step" {
  expect_rounded("<0.02", 2, "<0.02")
  expect_rounded("<1", 0, "<1")
  expect_rounded(each("<1.000000001", "<1.4"), 0, "<2")
  expect_rounded("0.999999999-1.000000001", 0, "0.999999999-2")
}
