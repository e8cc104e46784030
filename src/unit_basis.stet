// Finds the basis that a nitrate unit may name, as mg-N/L and ppm(NO3) do. That's only ever a
// reason to refuse a reading or a factor, and never chooses a row. Units are normalized here.
import ./quantity { Basis }

// Returns the unit without its basis, and that basis.
pub fn split(unit: Str) -> (Text, Basis?) {
  symbols = unit.replace("nitrogen", "-n-").replace("nitrate", "no3")
  rest = symbols.replace("no3", "-")
  for at in 0..rest.size {
    if is_nitrogen_at(rest, at) {
      return (without_joins(rest[..at] + rest[at + 1..]), :nitrogen)
    }
  }

  if symbols.contains("no3") { (without_joins(rest), :ion) } else { (unit, none) }
}

// An n beside a vowel is part of a word, such as "grains".
fn is_nitrogen_at(unit: Str, at: Int) -> Bool {
  unit[at] == 'n'
    and not (at == 0 and starts_with_nano(unit))
    and not is_vowel(unit.get(at - 1))
    and (not is_vowel(unit.get(at + 1)) or starts_with_micro(unit[at + 1..]))
}

// The m is molar in "nm", and in "nmn" for nM of nitrogen. But in "nmg" it's milli.
fn starts_with_nano(unit: Str) -> Bool {
  unit.starts_with("ng") or unit.starts_with("nmol") or first_word(unit) is "nm" | "nmn"
}

// This u stands for µ, and so isn't a vowel.
fn starts_with_micro(unit: Str) -> Bool {
  unit.starts_with("ug")
    or unit.starts_with("umol")
    or unit.starts_with("ueq")
    or first_word(unit) == "um"
}

const letters = ascii_set_where(byte => byte is 'a'..='z')

fn first_word(unit: Str) -> Str { unit[..unit.bytes.skip(0, letters)] }

fn is_vowel(letter: u8?) -> Bool { letter is some('a' | 'e' | 'i' | 'o' | 'u') }

// Drops what joined the basis to the rest of the unit.
fn without_joins(unit: Str) -> Text {
  unit.split_in(ascii_set("-_()")).filter(part => part != "as").join("")
}
