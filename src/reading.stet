// One reading in the diary, such as "nitrate 5-10 mg/L as N".
import unicode
import ./quantity { Quantity }
import ./value { Measured }

pub data Reading { quantity: Quantity, value: Measured }

pub type ReadingError = no_label | no_value | extra_words

fn starts_value(word: Str) -> Bool { word.get(0) is some('0'..='9' | '.' | '<' | '>') }

pub fn parse(line: Str) -> Reading {
  // Each part of the line goes into the reading: the label, the value and every word after it.
  claim if succeeds {
    split_at_value(line) returns (label, from_value)
      and value.read(from_value) returns (measured, rest)
      and result.value == measured
      and uses_every_word(result.quantity, label, rest.words().list())
  }

  (label, from_value) = split_at_value(line)
  (measured, rest) = value.read(from_value)

  // No word may be skipped here, since it could be the one that says "as N".
  quantity = match rest.words().list() {
    [] => Quantity(label, "")
    [unit] => Quantity(label, unit)
    [unit, "as" | "As" | "AS", basis] => Quantity.with_basis(label, basis, unit)
    else => fail ReadingError.extra_words
  }

  Reading { quantity, value: measured }
}

spec fn uses_every_word(quantity: Quantity, label: Str, words: [Str]) -> Bool {
  if words.size == 0 { return quantity == Quantity(label, "") }
  if words.size == 1 { return quantity == Quantity(label, words[0]) }
  words.size == 3
    and words[1].equals_no_case_ascii("as")
    and quantity == Quantity.with_basis(label, words[2], words[0])
}

// Returns the label, and the words from the value up to any comment.
fn split_at_value(line: Str) -> (Text, Text) {
  // Only a colon is lost between the two.
  claim if succeeds {
    spec all = words_of(line)
    any start in 1..all.size {
      result.1 == all[start..].join(" ")
        and (all[..start].join(" ") == result.0 or all[..start].join(" ") == result.0 + ":")
    }
  }

  words = words_of(line)
  value_start = words.find_where(starts_value) else fail ReadingError.no_value
  if value_start == 0 { fail ReadingError.no_label }
  (words[..value_start].join(" ").trim_suffix(":"), words[value_start..].join(" "))
}

fn words_of(line: Str) -> List<Str> { unicode.words(line.cut('#').0) }
