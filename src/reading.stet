// One reading in the diary, such as "nitrate 5-10 mg/L as N".
import unicode
import ./quantity { Quantity }
import ./value { Measured }

pub data Reading { quantity: Quantity, value: Measured }

// A reading in a diary whose kits are described. It may leave its basis and unit to its kit.
pub data Shorthand {
  quantity: Quantity,
  value: Measured?,  // none for ND
  kit_name: Text?,
}

pub type ReadingError = no_label | no_value | extra_words

fn starts_value(word: Str) -> Bool { word.get(0) is some('0'..='9' | '.' | '<' | '>') }

pub fn parse(line: Str) -> Reading {
  claim if succeeds { is_reading_of(result.quantity, result.value, words_of(line)) }

  parse_words(words_of(line))
}

// Reads what `parse` does, and also ND for the value, and a kit's name at the end.
pub fn parse_shorthand(line: Str) -> Shorthand {
  claim if succeeds { is_shorthand_of(result, words_of(line)) }

  // A line that can be read without kits means the same with them, unless it names one.
  claim if parse(line) returns plain and not ends_in_brackets(words_of(line)) {
    succeeds and result.quantity == plain.quantity and result.value == plain.value
  }

  all = words_of(line)
  kit_name = if all.last() is some(word) { in_brackets(word) } else { none }
  words = if kit_name is none { all[..] } else { all[..all.size - 1] }
  if find_not_detected(words) is some(at) {
    quantity = parse_quantity(parse_label(words[..at]), words[at + 1..])
    return Shorthand { quantity, value: none, kit_name }
  }

  reading = parse_words(words)
  Shorthand { quantity: reading.quantity, value: reading.value, kit_name }
}

fn in_brackets(word: Str) -> Str? { (try word.strip_prefix("[")).strip_suffix("]") }

// Nd is also neodymium, so it's the value only if nothing else could be.
fn find_not_detected(words: [Str]) -> Int? {
  if words.any(starts_value) { return none }
  words.find_last_where(word => word.equals_no_case_ascii("nd"))
}

fn parse_words(words: [Str]) -> Reading {
  claim if succeeds { is_reading_of(result.quantity, result.value, words) }

  (label, from_value) = split_at_value(words)
  (measured, rest) = value.read(from_value)
  Reading { quantity: parse_quantity(label, rest.words().list()), value: measured }
}

// No word may be skipped here, since it could be the one that says "as N".
fn parse_quantity(label: Str, after_value: [Str]) -> Quantity {
  claim if succeeds { uses_every_word(result, label, after_value) }

  match after_value {
    [] => Quantity(label, "")
    [unit] => Quantity(label, unit)
    [unit, "as" | "As" | "AS", basis] => Quantity.with_basis(label, basis, unit)
    else => fail ReadingError.extra_words
  }
}

spec fn ends_in_brackets(words: [Str]) -> Bool {
  words.last() is some(word) and word.starts_with("[") and word.ends_with("]")
}

// The last word is a kit's name just if it's in brackets, and all the others go into the reading.
spec fn is_shorthand_of(written: Shorthand, all: [Str]) -> Bool {
  words = if ends_in_brackets(all) { all[..all.size - 1] } else { all }
  has_name = match written.kit_name {
    some(name) => ends_in_brackets(all) and all[all.size - 1] == "[" + name + "]"
    none => not ends_in_brackets(all)
  }

  has_name and match written.value {
    some(measured) => is_reading_of(written.quantity, measured, words)
    none => any at in 1..words.size {
      words[at].equals_no_case_ascii("nd")
        and parse_label(words[..at]) returns label
        and is_label_of(label, words[..at])
        and uses_every_word(written.quantity, label, words[at + 1..])
    }
  }
}

// Each word goes into the reading: the label, the value and every word after it.
spec fn is_reading_of(quantity: Quantity, measured: Measured, words: [Str]) -> Bool {
  split_at_value(words) returns (label, from_value)
    and value.read(from_value) returns (found, rest)
    and measured == found
    and uses_every_word(quantity, label, rest.words().list())
}

spec fn uses_every_word(quantity: Quantity, label: Str, words: [Str]) -> Bool {
  if words.size == 0 { return quantity == Quantity(label, "") }
  if words.size == 1 { return quantity == Quantity(label, words[0]) }
  words.size == 3
    and words[1].equals_no_case_ascii("as")
    and quantity == Quantity.with_basis(label, words[2], words[0])
}

// Returns the label, and the words from the value on.
fn split_at_value(words: [Str]) -> (Text, Text) {
  claim if succeeds { words.any(starts_value) }

  // Only a colon is lost between the two.
  claim if succeeds {
    any start in 1..words.size {
      result.1 == words[start..].join(" ") and is_label_of(result.0, words[..start])
    }
  }

  value_start = words.find_where(starts_value) else fail ReadingError.no_value
  (parse_label(words[..value_start]), words[value_start..].join(" "))
}

fn parse_label(words: [Str]) -> Text {
  if words.is_empty() { fail ReadingError.no_label }
  words.join(" ").trim_suffix(":")
}

spec fn is_label_of(label: Str, words: [Str]) -> Bool {
  words.join(" ") == label or words.join(" ") == label + ":"
}

fn words_of(line: Str) -> List<Str> { unicode.words(line.cut('#').0) }
