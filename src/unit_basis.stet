// Finds the basis that a nitrate unit may name, as mg-N/L and ppm(NO3) do. That's only ever a
// reason to refuse a reading or a factor, and never chooses a row. Units are normalized here.
import ./nitrate_units
import ./quantity { Basis }

// Returns the unit without its basis, and that basis.
pub fn split(unit: Str) -> (Text, Basis?) {
  symbols = unit.replace("nitrogen", "-n-").replace("nitrate", "no3")

  // Each place that names the basis is marked by a line break, which no unit has.
  rest = symbols.replace("no3", "\n")
  var marked = "", start = 0
  for at in 0..rest.size {
    may_be_nano = at == 0 or start > 0
    if is_nitrogen_at(rest, at) and not (may_be_nano and starts_with_nano(rest[at..])) {
      marked += rest[start..at] + "\n"
      start = at + 1
    }
  }

  if start > 0 { return (without_basis(marked + rest[start..]), :nitrogen) }
  if symbols.contains("no3") { (without_basis(rest), :ion) } else { (unit, none) }
}

// An n beside a vowel is part of a word, such as "grains".
fn is_nitrogen_at(unit: Str, at: Int) -> Bool {
  unit[at] == 'n'
    and not is_vowel(unit.get(at - 1))
    and (not is_vowel(unit.get(at + 1)) or starts_with_micro(unit[at + 1..]))
}

// The m is molar in "nm", and in "nmn" for nM of nitrogen. But in "nmg" it's milli.
fn starts_with_nano(unit: Str) -> Bool {
  unit.starts_with("ng")
    or unit.starts_with("nmol")
    or starts_with_word(unit, "nm")
    or starts_with_word(unit, "nmn")
}

// This u stands for µ, and so isn't a vowel.
fn starts_with_micro(unit: Str) -> Bool {
  unit.starts_with("ug")
    or unit.starts_with("umol")
    or unit.starts_with("ueq")
    or starts_with_word(unit, "um")
}

fn starts_with_word(unit: Str, word: Str) -> Bool {
  unit.starts_with(word) and unit.get(word.size) is not some('a'..='z')
}

fn is_vowel(letter: u8?) -> Bool { letter is some('a' | 'e' | 'i' | 'o' | 'u') }

// Takes out each mark of the basis, with the signs and any "as" that touch it.
fn without_basis(marked: Str) -> Text {
  parts = parts_of(marked)
  var is_dropped = parts.map(part => part == "\n")
  for at in 1..parts.size {
    if is_dropped[at - 1] and is_join(parts[at]) { is_dropped[at] = true }
  }

  for at in reverse 1..parts.size {
    if is_dropped[at] and is_join(parts[at - 1]) { is_dropped[at - 1] = true }
  }

  // Half a pair would leave a unit that nobody writes, such as "gpg)" of "n(gpg)".
  for (open, close) in bracket_pairs(parts, "(", ")") + bracket_pairs(parts, "[", "]") {
    if is_dropped[open] or is_dropped[close] {
      (is_dropped[open], is_dropped[close]) = (true, true)
    }
  }

  var kept = List<Str>()
  for at, part in parts {
    if not is_dropped[at] { kept.push(part) }
  }

  // A known unit has no signs of its own, so "(mg-n/l)" is still checked as one.
  plain = kept.filter(part => part is not "-" | "_" | "(" | ")" | "as").join("")
  if nitrate_units.is_known(plain) { plain } else { kept.join("") }
}

// Once normalized, an unbreakable hyphen is U+2010, and the charge of NO₃⁻ is U+2212.
const signs: List<Text> = ["(", ")", "[", "]", "-", "\u{2010}", "–", "_", "\u{2212}"]

fn is_join(part: Str) -> Bool { signs.has(part) or part == "as" }

// Each sign or mark is a part, and so is each run of text between them.
fn parts_of(marked: Str) -> List<Text> {
  var cut = marked.replace("\n", "\t\n\t")
  for sign in signs {
    if cut.contains(sign) { cut = cut.replace(sign, "\t{sign}\t") }
  }

  cut.split('\t').filter(part => not part.is_empty()).map(part => Text(part))
}

fn bracket_pairs(parts: [Text], opening: Str, closing: Str) -> List<(Int, Int)> {
  claim every pair in result { 0 <= pair.0 <= pair.1 < parts.size }

  var pairs = List<(Int, Int)>(), unclosed = List<Int>()
  for at, part in parts {
    invariant every open in unclosed { 0 <= open < at }

    if part == opening { unclosed.push(at) }
    if part == closing and unclosed.pop() is some(open) { pairs.push((open, at)) }
  }

  pairs
}
