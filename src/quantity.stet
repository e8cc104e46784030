// What a number counts, and in which unit. This is where the two kinds of nitrate are told apart.
import unicode
import ./unit_basis

pub type Basis = ion | nitrogen

pub type Label =
  | nitrate(Basis)
  | bare_nitrate  // unclear, unless a kit gives its basis
  | unclear_nitrate
  | other(Text)

// Its texts are normalized, so two spellings of one quantity are equal. The unit may be empty.
pub data Quantity {
  label: Label,
  unit: Text,
  bare_unit: Text,  // without any basis that it names, so mg/l for mg-n/l
}

pub fn Quantity.new(label: Str, unit: Str) -> Quantity {
  claim is_quantity_of(result, normalize(label), normalize(unit))

  in_unit(classify(normalize(label)), normalize(unit))
}

// For a basis that comes after the unit, as in "nitrate 5 ppm as N".
pub fn Quantity.with_basis(label: Str, basis: Str, unit: Str) -> Quantity {
  claim is_quantity_of(result, name_as(label, basis), normalize(unit))

  // Whatever the label says, it can't overrule that basis.
  claim if result.label == :nitrate(:ion) { normalize(basis) == "no3" }
  claim if result.label == :nitrate(:nitrogen) { normalize(basis) is "n" | "nitrogen" | "no3-n" }

  // To repeat the label's own basis changes nothing.
  claim if (is_ion_label(normalize(label)) and normalize(basis) == "no3")
      or (is_nitrogen_label(normalize(label)) and normalize(basis) is "n" | "nitrogen" | "no3-n") {
    result == Quantity(label, unit)
  }

  in_unit(classify(name_as(label, basis)), normalize(unit))
}

// Takes a missing unit, and the basis of a bare nitrate, from `usual`.
pub fn Quantity.or_else(self, usual: Quantity) -> Quantity {
  spec wanted = if @label is :bare_nitrate { usual.label } else { @label }
  spec named = unit_basis.split(result.unit).1
  claim result.unit == if @unit == "" { usual.unit } else { @unit }

  // What's written is never overruled, whether it's in the label or in the unit.
  claim if (wanted is :nitrate(:ion) and named == :nitrogen)
      or (wanted is :nitrate(:nitrogen) and named == :ion) {
    result.label == :unclear_nitrate
  } else {
    result.label == wanted
  }

  label = if @label is :bare_nitrate { usual.label } else { @label }
  in_unit(label, if @unit.is_empty() { usual.unit } else { @unit })
}

// "NO3" in mg-N/L says both things at once.
fn in_unit(label: Label, unit: Str) -> Quantity {
  (bare_unit, basis) = unit_basis.split(unit)
  is_disputed = label is :nitrate(stated) and basis is some(named) and named != stated
  Quantity { label: if is_disputed { :unclear_nitrate } else { label }, unit, bare_unit }
}

// Adds the basis to the label, unless the label already has it.
fn name_as(label: Str, basis: Str) -> Text {
  (name, word) = (normalize(label), normalize(basis))
  is_repeat = stated_basis(name) is some(stated) and basis_after_as("nitrate", word) == stated
  if is_repeat { name } else { name + " as " + word }
}

pub fn Label.is_unclear(self) -> Bool { self is :bare_nitrate | :unclear_nitrate }

// Nitrate is one test, whatever its basis, and whether or not that's clear.
pub fn Label.is_same_test(self, other: Label) -> Bool {
  self == other or (self is not :other(_) and other is not :other(_))
}

// Ignores case and spacing, and turns subscripts into digits, as in NO₃.
fn normalize(text: Str) -> Text {
  unicode.words(unicode.fold_simple(unicode.nfkc(text))).join(" ")
}

table basis_of_name(name: Str) -> Basis? {
  "no3" or "nitrate ion"                       => :ion
  "no3-n" or "nitrate-n" or "nitrate-nitrogen" => :nitrogen
  else                                         => none
}

// "NO3" may name the test, with its basis after "as". "NO3-N" can't be overruled in that way.
table basis_after_as(name: Str, basis: Str) -> Basis? {
  "nitrate" or "no3" or "nitrate ion" | "no3"                                 => :ion
  "nitrate" or "no3"                  | "n" or "nitrogen" or "no3-n"          => :nitrogen
  "no3-n" or "nitrate-n" or "nitrate-nitrogen" | "n" or "nitrogen" or "no3-n" => :nitrogen
  _                                   | _                                     => none
}

fn stated_basis(label: Str) -> Basis? {
  claim (result == :ion) == is_ion_label(label)
  claim (result == :nitrogen) == is_nitrogen_label(label)

  (name, after_as) = label.cut_text(" as ")
  if after_as is some(basis) { basis_after_as(name, basis) } else { basis_of_name(name) }
}

// Only a whole label states a basis. Guessing from a part would take "NO3 (N)" for the ion.
fn classify(label: Str) -> Label {
  claim is_class_of(result, label)

  if stated_basis(label) is some(basis) { return :nitrate(basis) }
  if label is "nitrate" | "nitrates" { return :bare_nitrate }
  if label.contains("nitrat") or label.contains("no3") { return :unclear_nitrate }
  :other(label)
}

// The label decides, unless the unit names the other basis.
spec fn is_quantity_of(quantity: Quantity, label: Str, unit: Str) -> Bool {
  (bare_unit, named) = unit_basis.split(unit)
  spec is_disputed =
    (is_ion_label(label) and named == :nitrogen) or (is_nitrogen_label(label) and named == :ion)
  quantity.unit == unit and quantity.bare_unit == bare_unit and match quantity.label {
    :nitrate(_) => is_class_of(quantity.label, label) and not is_disputed
    :unclear_nitrate => is_class_of(quantity.label, label) or is_disputed
    :bare_nitrate | :other(_) => is_class_of(quantity.label, label)
  }
}

// Whatever mentions nitrate is never taken for another test, whose factors aren't checked.
spec fn is_class_of(class: Label, label: Str) -> Bool {
  spec mentions_nitrate = label.contains("nitrat") or label.contains("no3")
  spec is_bare = label is "nitrate" | "nitrates"
  match class {
    :nitrate(:ion) => is_ion_label(label)
    :nitrate(:nitrogen) => is_nitrogen_label(label)
    :bare_nitrate => is_bare
    :unclear_nitrate =>
      mentions_nitrate and not is_bare and not is_ion_label(label) and not is_nitrogen_label(label)
    :other(name) => name == label and not mentions_nitrate
  }
}

// These list in full the labels that FORMAT.md allows, as `normalize` leaves them.
spec fn is_ion_label(label: Str) -> Bool {
  label is "no3" | "no3 as no3" | "nitrate as no3" | "nitrate ion" | "nitrate ion as no3"
}

spec fn is_nitrogen_label(label: Str) -> Bool {
  label is "no3 as n" | "no3 as nitrogen" | "no3 as no3-n"
    or label is "nitrate as n" | "nitrate as nitrogen" | "nitrate as no3-n"
    or label is "no3-n" | "no3-n as n" | "no3-n as nitrogen" | "no3-n as no3-n"
    or label is "nitrate-n" | "nitrate-n as n" | "nitrate-n as nitrogen" | "nitrate-n as no3-n"
    or label is "nitrate-nitrogen" | "nitrate-nitrogen as n"
    or label is "nitrate-nitrogen as nitrogen" | "nitrate-nitrogen as no3-n"
}
