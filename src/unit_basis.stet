// Finds the basis that a nitrate unit may name, as mg-N/L and ppm(NO3) do. That's only ever a
// reason to refuse a reading or a factor, and never chooses a row. Units are normalized here.
import ./quantity { Basis }

// Returns the unit without its basis, and that basis.
pub fn split(unit: Str) -> (Text, Basis?) {
  symbols = unit.replace("nitrogen", "-n-").replace("nitrate", "no3")
  rest = symbols.replace("no3", "-")
  for at in 0..rest.size {
    if is_nitrogen_at(rest, at) {
      return (without_joins(rest[..at] + rest[at + 1..]), :nitrogen)
    }
  }

  if symbols.contains("no3") { (without_joins(rest), :ion) } else { (unit, none) }
}

// An n beside a vowel is part of a word, such as "grains", and the one in "ng" or "nmol" is nano.
fn is_nitrogen_at(unit: Str, at: Int) -> Bool {
  is_nano = at == 0 and unit.get(1) is some('g' | 'm')
  unit[at] == 'n'
    and not is_nano
    and not is_vowel(unit.get(at - 1))
    and not is_vowel(unit.get(at + 1))
}

fn is_vowel(letter: u8?) -> Bool { letter is some('a' | 'e' | 'i' | 'o' | 'u') }

// Drops what joined the basis to the rest of the unit.
fn without_joins(unit: Str) -> Text {
  unit.split_in(ascii_set("-_()")).filter(part => part != "as").join("")
}
