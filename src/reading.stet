// One reading in the diary, such as "nitrate 5-10 mg/L as N".
import unicode
import ./quantity { Quantity }
import ./value { Measured }

pub data Reading { quantity: Quantity, value: Measured }

pub type ReadingError = no_label | no_value | extra_words

fn starts_value(word: Str) -> Bool { word.get(0) is some('0'..='9' | '.' | '<' | '>') }

pub fn parse(line: Str) -> Reading {
  words = unicode.words(line.cut('#').0)
  value_start = words.find_where(starts_value) else fail ReadingError.no_value
  if value_start == 0 { fail ReadingError.no_label }
  label = words[..value_start].join(" ").trim_suffix(":")

  from_value = words[value_start..].join(" ")
  (measured, rest) = value.read(from_value)

  // No word may be skipped here, since it could be the one that says "as N".
  quantity = match rest.words().list() {
    [] => Quantity(label, "")
    [unit] => Quantity(label, unit)
    [unit, "as" | "As" | "AS", basis] => Quantity("{label} as {basis}", unit)
    else => fail ReadingError.extra_words
  }

  Reading { quantity, value: measured }
}
