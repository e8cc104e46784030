test "a label, a value and a unit" {
  expect parse(each("NO3 20 ppm", "  no3:\t20ppm", "NO3\u{a0}20 PPM  # after a water change"))
    == Reading { quantity: Quantity("NO3", "ppm"), value: :exact(20) }
  expect parse("free chlorine < 0.02 mg/L")
    == Reading { quantity: Quantity("free chlorine", "mg/L"), value: :below(0.02) }
}

test "the unit may be left out" {
  expect parse("pH 7.2 to 7.4")
    == Reading { quantity: Quantity("pH", ""), value: :between(7.2, 7.4) }
}

test "the basis may follow the label or the unit" {
  line = each("nitrate as N 5 mg/L", "nitrate 5 mg/L as N", "NO3 5 mg/L AS n", "NO3-N 5 mg/L")
  expect parse(line).quantity == Quantity("NO3-N", "mg/L")
  expect parse("KH 80 ppm as CaCO3").quantity == Quantity("KH as CaCO3", "ppm")
}

test "the basis may follow both the label and the unit" {
  expect parse("nitrate as N 5 ppm as N").quantity == Quantity("NO3-N", "ppm")
  expect parse("nitrate as NO3 5 ppm as NO3").quantity == Quantity("NO3", "ppm")
}

test "a basis that's missing, unknown or contradicted is unclear" {
  expect parse("nitrate 5 ppm").quantity.label == :bare_nitrate

  line = each("NO3 5 ppm as ?", "NO3-N 5 ppm as NO3", "nitrate as NO3 5 ppm as N")
  expect parse(line).quantity.label == :unclear_nitrate
}

test "a unit can't name the other basis" {
  line = each("NO3 5 mg-N/L", "NO3-N 5 mgNO3/L", "nitrate 5 ppm-N as NO3")
  expect parse(line).quantity.label == :unclear_nitrate
  expect parse("nitrate 5 mg-N/L").quantity.label == :bare_nitrate
  expect parse(each("NO3-N 5 mg-N/L", "NO3 5 mg-N/L as N")).quantity.label == :nitrate(:nitrogen)
  expect parse("NO2 5 mg-N/L").quantity.label == :other("no2")
}

test "words after the unit are never ignored" {
  line = each("NO3 5 ppm N", "NO3 5 ppm (as N)", "NO3 5 ppm - 10 ppm", "NO3 5 ppm or less")
  expect parse(line) fails ReadingError.extra_words
}

// Every list of up to three of these follows the unit.
const stray_words: List<Text> = ["", "as", "N", "NO3", "ppm", "to", "10", "-", ":"]

test "after the value, only a unit and a basis are accepted" {
  picked = [each(stray_words), each(stray_words), each(stray_words)]
  words = picked.filter(word => word != "")
  line = "NO3 {each("5", "<5", "5-10")} ppm {words.join(" ")}"
  if words.is_empty() or words == ["as", "NO3"] {
    expect parse(line).quantity == Quantity("NO3", "ppm")
  } else if words == ["as", "N"] {
    expect parse(line).quantity == Quantity("NO3-N", "ppm")
  } else if words is ["as", _] {
    expect parse(line).quantity.label == :unclear_nitrate
  } else {
    expect parse(line) fails ReadingError.extra_words
  }
}

test "a reading needs a label and a number" {
  expect parse("<5 ppm") fails ReadingError.no_label
  expect parse(each("NO3", "NO3 ND", "NO3 -5 ppm", "NO3 ≤5 ppm")) fails ReadingError.no_value
}

test "a kit is named by the last word before any comment" {
  expect parse_shorthand(each("nitrate 5 [Shop]", "nitrate: 5\u{a0}[Shop]# [API]"))
    == Shorthand { quantity: Quantity("nitrate", ""), value: :exact(5), kit_name: "Shop" }
  expect parse_shorthand("nitrate <5 ppm as N [API]")
    == Shorthand { quantity: Quantity("NO3-N", "ppm"), value: :below(5), kit_name: "API" }
}

test "brackets anywhere else name no kit" {
  line = each("pH 7 # [API]", "pH [API] 7", "pH 7[API]", "pH 7 [API", "pH 7 API]")
  expect parse_shorthand(line).kit_name is none
  expect parse_shorthand(
    each("NO3 5 [API] ppm", "NO3 5 [Red Sea]", "NO3 5 ppm [API] [shop]")
  ) fails ReadingError.extra_words
}

test "ND may stand for the value" {
  nd = each("ND", "nd", "Nd", "nD")
  expect parse_shorthand("free chlorine: {nd}")
    == Shorthand { quantity: Quantity("free chlorine", ""), value: none, kit_name: none }
  expect parse_shorthand("nitrate {nd} mg/L as N [Hach]")
    == Shorthand { quantity: Quantity("NO3-N", "mg/L"), value: none, kit_name: "Hach" }
}

test "ND is a whole word, with a label before it and no stray word after" {
  expect parse_shorthand(
    each("NO3 NDppm", "NO3 ND-5", "NO3 [ND]", "[API]", "")
  ) fails ReadingError.no_value
  expect parse_shorthand("ND ppm") fails ReadingError.no_label
  expect parse_shorthand("NO3 ND ppm N") fails ReadingError.extra_words
}

test "neodymium is still a label" {
  label = each("Nd", "dissolved Nd")
  expect parse_shorthand("{label} 5 ppb")
    == Shorthand { quantity: Quantity(label, "ppb"), value: :exact(5), kit_name: none }
  expect parse_shorthand("{label} ND ppb")
    == Shorthand { quantity: Quantity(label, "ppb"), value: none, kit_name: none }
}
