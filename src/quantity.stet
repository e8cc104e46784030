// What a number counts, and in which unit. This is where the two kinds of nitrate are told apart.
import unicode

pub type Basis = ion | nitrogen
pub type Label = nitrate(Basis) | unclear_nitrate | other(Text)

// Its texts are normalized, so two spellings of one quantity are equal. The unit may be empty.
pub data Quantity { label: Label, unit: Text }

pub fn Quantity.new(label: Str, unit: Str) -> Quantity {
  Quantity { label: classify(normalize(label)), unit: normalize(unit) }
}

// Nitrate is one test, whatever its basis.
pub fn Label.is_same_test(self, other: Label) -> Bool {
  self == other or (self is :nitrate(_) and other is :nitrate(_))
}

// Ignores case and spacing, and turns subscripts into digits, as in NO₃.
fn normalize(text: Str) -> Text {
  unicode.words(unicode.fold_simple(unicode.nfkc(text))).join(" ")
}

table stated_basis(label: Str) -> Basis? {
  "no3" or "nitrate ion"                       => :ion
  "nitrate as no3" or "no3 as no3"             => :ion
  "no3-n" or "nitrate-n" or "nitrate-nitrogen" => :nitrogen
  "nitrate as n" or "no3 as n"                 => :nitrogen
  "nitrate as nitrogen" or "no3 as nitrogen"   => :nitrogen
  else                                         => none
}

// Only a whole label states a basis. Guessing from a part would take "NO3 (N)" for the ion.
fn classify(label: Str) -> Label {
  if stated_basis(label) is some(basis) { return :nitrate(basis) }
  if label.contains("nitrat") or label.contains("no3") { return :unclear_nitrate }
  :other(label)
}
