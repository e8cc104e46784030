// Finds the basis that a nitrate unit may name, as mg-N/L and ppm(NO3) do. That's only ever a
// reason to refuse a reading or a factor, and never chooses a row. Units are normalized here.
import ./nitrate_units
import ./quantity { Basis }

// Returns the unit without its basis, and that basis.
pub fn split(unit: Str) -> (Text, Basis?) {
  if not unit.has('n') { return (unit, none) }  // Most units have none, and every basis has one.

  // The word "nitrogen" always names the basis. The hyphens keep its n from passing for nano or for
  // part of a word, and since they touch the basis, they go when it does.
  symbols = unit.replace("nitrogen", "-n-").replace("nitrate", "no3")
  (stretches, named) = cut_at_basis(symbols)
  basis = named else return (unit, none)
  (spell(without_basis(parts_of(stretches))), basis)
}

// Cuts at each "no3" and each n for nitrogen, so "mg-n/l" gives "mg-" and "/l". A unit that has
// both, such as "no3-n-mg/l", names nitrogen.
fn cut_at_basis(unit: Str) -> (List<Str>, Basis?) {
  pieces = unit.split_text("no3")
  var stretches = List<Str>(), has_nitrogen = false
  for index, piece in pieces {
    var start = 0
    for at in 0..piece.size {
      if piece[at] != 'n' or is_in_word(piece, at) { continue }

      // Nano begins a unit, but nitrogen may be named before that, as in "n-ng/l". Once it has
      // been, taking another n for nano can't hide it.
      may_be_nano = (index == 0 and at == 0) or has_nitrogen
      if may_be_nano and starts_with_nano(piece[at..]) { continue }

      stretches.push(piece[start..at])
      start = at + 1
      has_nitrogen = true
    }

    stretches.push(piece[start..])
  }

  (stretches, if has_nitrogen { :nitrogen } else if pieces.size > 1 { :ion } else { none })
}

// An n beside a vowel is part of a word, such as "grains".
fn is_in_word(unit: [u8], at: Int) -> Bool {
  is_vowel(unit.get(at - 1))
    or (is_vowel(unit.get(at + 1)) and not starts_with_micro(unit[at + 1..]))
}

// The m is molar in "nm", and in "nmn" for nM of nitrogen. But in "nmg" it's milli.
fn starts_with_nano(unit: [u8]) -> Bool {
  unit.starts_with("ng")
    or unit.starts_with("nmol")
    or starts_with_word(unit, "nm")
    or starts_with_word(unit, "nmn")
}

// This u stands for µ, and so isn't a vowel.
fn starts_with_micro(unit: [u8]) -> Bool {
  unit.starts_with("ug")
    or unit.starts_with("umol")
    or unit.starts_with("ueq")
    or starts_with_word(unit, "um")
}

fn starts_with_word(unit: [u8], word: Str) -> Bool {
  unit.starts_with(word) and unit.get(word.size) is not some('a'..='z')
}

fn is_vowel(letter: u8?) -> Bool { letter is some('a' | 'e' | 'i' | 'o' | 'u') }

// The signs that may join a basis to its unit. Some are also ignored anywhere in a known unit. Once
// normalized, an unbreakable hyphen is U+2010, and the charge of NO₃⁻ is U+2212.
table Sign       | char: Char | is_ignored_if_known: Bool {
  open_round     | '('        | true
  close_round    | ')'        | true
  hyphen         | '-'        | true
  underscore     | '_'        | true
  open_square    | '['        | false
  close_square   | ']'        | false
  typeset_hyphen | '\u{2010}' | false
  en_dash        | '–'        | false
  charge         | '\u{2212}' | false
}

// "mg-n/l" has four parts: the text "mg", a hyphen, the basis and the text "/l".
type Part = basis | sign(Sign) | text(Text)

fn Part.is_join(self) -> Bool { self is :sign(_) | :text("as") }

fn Part.is_ignored_if_known(self) -> Bool {
  if self is :sign(sign) { sign.is_ignored_if_known } else { self is :text("as") }
}

// The basis stood between each stretch and the next.
fn parts_of(stretches: [Str]) -> List<Part> {
  var parts = List<Part>()
  for index, stretch in stretches {
    if index > 0 { parts.push(:basis) }
    for char in stretch.chars { add_char(edit parts, char) }
  }

  parts
}

// A sign is a part by itself, and anything else belongs to a run of text.
fn add_char(edit parts: List<Part>, char: Char) {
  if Sign.all.first_where(sign => sign.char == char) is some(sign) {
    parts.push(:sign(sign))
  } else if edit parts.last() is some(:text(run)) {
    run.push_char(char)
  } else {
    parts.push(:text("{char}"))
  }
}

fn without_basis(parts: [Part]) -> List<Part> {
  var is_dropped = parts.map(part => part is :basis)
  drop_touching_joins(parts, edit is_dropped)
  drop_partners(parts, edit is_dropped, :open_round, :close_round)
  drop_partners(parts, edit is_dropped, :open_square, :close_square)

  var kept = List<Part>()
  for at, part in parts {
    if not is_dropped[at] { kept.push(part) }
  }

  kept
}

// Drops the whole run of signs and "as" on each side of what's dropped already.
fn drop_touching_joins(parts: [Part], edit is_dropped: [Bool]) {
  for at in 1..parts.size {
    if is_dropped[at - 1] and parts[at].is_join() { is_dropped[at] = true }
  }

  for at in reverse 1..parts.size {
    if is_dropped[at] and parts[at - 1].is_join() { is_dropped[at - 1] = true }
  }
}

// Half a pair of brackets would leave a unit that nobody writes, such as "gpg)" of "n(gpg)".
fn drop_partners(parts: [Part], edit is_dropped: [Bool], opening: Sign, closing: Sign) {
  var unclosed = List<Int>()
  for at, part in parts {
    if part == :sign(opening) { unclosed.push(at) }
    if part == :sign(closing)
        and unclosed.pop() is some(open)
        and (is_dropped[open] or is_dropped[at]) {
      (is_dropped[open], is_dropped[at]) = (true, true)
    }
  }
}

// A known unit has no signs of its own, so what's left of "(mg-n/l)" is still spelled "mg/l".
fn spell(parts: [Part]) -> Text {
  var whole = "", plain = ""
  for part in parts {
    add_part(edit whole, part)
    if not part.is_ignored_if_known() { add_part(edit plain, part) }
  }

  if nitrate_units.is_known(plain) { plain } else { whole }
}

fn add_part(edit unit: Text, part: Part) {
  if part is :sign(sign) { unit.push_char(sign.char) }
  if part is :text(run) { unit.add(run) }
}
