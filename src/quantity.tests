fn label_of(text: Str) -> Label { Quantity(text, "").label }

test "the labels for the whole ion" {
  label = each("NO3", "no3", "NO₃", "Nitrate ion", "nitrate  as NO3", "NO3 as NO3")
  expect label_of(label) == :nitrate(:ion)
}

test "the labels for nitrogen" {
  expect label_of(each("NO3-N", "NO₃-N", "nitrate-N", "Nitrate-Nitrogen")) == :nitrate(:nitrogen)
  expect label_of("{each("nitrate", "NO3")} as {each("N", "nitrogen")}") == :nitrate(:nitrogen)
}

test "a basis may be stated twice, if both agree" {
  expect label_of(each("NO3-N as N", "nitrate-nitrogen as NO3-N")) == :nitrate(:nitrogen)
  expect label_of("nitrate ion as NO3") == :nitrate(:ion)
  expect label_of(each("nitrate ion as N", "nitrate-N as NO3")) == :unclear_nitrate
}

test "any other mention of nitrate is unclear" {
  label = each("nitrate", "Nitrates", "NO3 (N)", "NO3?", "NO3 N", "NO3-N as NO3", "NO2+NO3")
  expect label_of(label) == :unclear_nitrate
}

test "nitrite isn't nitrate" {
  expect label_of("Nitrite") == :other("nitrite")
  expect label_of("NO2-N") == :other("no2-n")
  expect not label_of("NO2").is_same_test(label_of("NO3"))
  expect label_of("NO3-N").is_same_test(label_of("NO3"))
}

test "a unit's case doesn't matter, and nor does which mu was typed" {
  expect Quantity("PO4", "mg/L") == Quantity("po4", "MG/l")
  expect Quantity("EC", "\u{b5}S/cm") == Quantity("EC", "\u{3bc}S/cm")
  expect Quantity("PO4", "mg/L") != Quantity("PO4", "ppm")
}
