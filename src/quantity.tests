fn label_of(text: Str) -> Label { Quantity(text, "").label }

test "the labels for the whole ion" {
  label = each("NO3", "no3", "NO₃", "Nitrate ion", "nitrate  as NO3", "NO3 as NO3")
  expect label_of(label) == :nitrate(:ion)
}

test "the labels for nitrogen" {
  expect label_of(each("NO3-N", "NO₃-N", "nitrate-N", "Nitrate-Nitrogen")) == :nitrate(:nitrogen)
  expect label_of("{each("nitrate", "NO3")} as {each("N", "nitrogen")}") == :nitrate(:nitrogen)
}

test "a basis may be stated twice, if both agree" {
  expect label_of(each("NO3-N as N", "nitrate-nitrogen as NO3-N")) == :nitrate(:nitrogen)
  expect label_of("nitrate ion as NO3") == :nitrate(:ion)
  expect label_of(each("nitrate ion as N", "nitrate-N as NO3")) == :unclear_nitrate
}

test "nitrate by itself is bare" {
  expect label_of(each("nitrate", "Nitrates")) == :bare_nitrate
}

test "any other mention of nitrate is unclear" {
  label = each("nitrat", "nitrates as N", "NO3 (N)", "NO3?", "NO3 N", "NO3-N as NO3", "NO2+NO3")
  expect label_of(label) == :unclear_nitrate
}

// The claims begin where `normalize` ends, so these two try it on the ways that people type.
type Typing = lower | upper | full_width

fn retyped(label: Str, typings: [Typing], space: Str) -> Text {
  var text = ""
  for at, byte in label.bytes {
    typing = if typings.is_empty() { Typing.lower } else { typings[at % typings.size] }
    match (byte, typing) {
      (' ', _) => text.add(space)
      ('3', :upper) => text.add("₃")
      (_, :lower) => text.push_char(Char(byte))
      (_, :upper) => text.push_char(Char(byte.upper_ascii()))
      (_, :full_width) => text.push_char(Char.of(u32(byte) + 0xfee0) else panic("it's a letter"))
    }
  }

  text
}

table Sample     | typed: Str                  | class: Label {
  formula        | "no3"                       | :nitrate(:ion)
  ion_in_words   | "nitrate ion as no3"        | :nitrate(:ion)
  formula_as_n   | "no3 as n"                  | :nitrate(:nitrogen)
  nitrogen_twice | "nitrate-nitrogen as no3-n" | :nitrate(:nitrogen)
  bare           | "nitrate"                   | :bare_nitrate
  contradiction  | "no3-n as no3"              | :unclear_nitrate
}

test "case, width and spacing don't change a label" (sample: Sample, typings: List<Typing>) {
  space = each(" ", "  ", "\t", "\u{a0}", "\u{3000}")
  expect label_of(retyped(" {sample.typed} ", typings, space)) == sample.class
}

test "no mark or letter beside NO3 is overlooked" (mark: Char) {
  if mark.is_space() { return }
  expect label_of(each("{mark}NO3", "NO3 {mark}", "NO3{mark}", "NO3{mark}N")) != :nitrate(:ion)
}

test "nitrite isn't nitrate" {
  expect label_of("Nitrite") == :other("nitrite")
  expect label_of("NO2-N") == :other("no2-n")
  expect not label_of("NO2").is_same_test(label_of("NO3"))
  expect label_of(each("NO3-N", "nitrate", "NO3 (N)")).is_same_test(label_of("NO3"))
}

test "a unit's case doesn't matter, and nor does which mu was typed" {
  expect Quantity("PO4", "mg/L") == Quantity("po4", "MG/l")
  expect Quantity("EC", "\u{b5}S/cm") == Quantity("EC", "\u{3bc}S/cm")
  expect Quantity("PO4", "mg/L") != Quantity("PO4", "ppm")
}
