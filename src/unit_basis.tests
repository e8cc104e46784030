import ./quantity { Quantity }

test "a basis is taken out of its unit" {
  expect split(each("mg-n/l", "mgn/l", "n-mg/l", "mg/l-as-n", "mgno3n/l")) == ("mg/l", :nitrogen)
  expect split(each("mg-no3/l", "no3-mg/l", "mg/l(nitrate)")) == ("mg/l", :ion)
  expect split("mgnl-1") == ("mgl-1", :nitrogen)
}

test "a basis that's named twice is taken out twice" {
  expect split(each("mgn/l-as-n", "mg-n/l(no3-n)", "no3-n-mgn/l")) == ("mg/l", :nitrogen)
  expect split("no3-mgno3/l") == ("mg/l", :ion)
}

test "any other sign stays in the unit" {
  expect split("mg.n/l") == ("mg./l", :nitrogen)
  expect split("mg/l\{no3}") == ("mg/l\{}", :ion)
  expect split("[mg-n/l]") == ("[mg/l]", :nitrogen)
}

test "nano isn't nitrogen" {
  expect split("ng-n/l") == ("ng/l", :nitrogen)
  expect split("ng-no3/l") == ("ng/l", :ion)
  expect split(each("nm-n", "nmn", "nm(n)", "n-nm")) == ("nm", :nitrogen)
  expect split("nmno3") == ("nm", :ion)
  expect split("nmoln/l") == ("nmol/l", :nitrogen)
}

test "an n before milli or micro is nitrogen" {
  unit = each("mg/l", "mg/dm3", "mmol/l", "mm", "meq/l", "μg/l", "ug/l", "umol/l", "um")
  expect split("n{unit}") == (unit, :nitrogen)
}

test "any other unit is left as it is" {
  unit = each(
    "",
    "ng/l",
    "nmol/l",
    "nm",
    "grains/gallon",
    "parts-per-million",
    "units",
    "tropfen",
    "nm/l",
    "nmoles/l",
    "number",
  )
  expect split(unit) == (unit, none)
}

// The claims on nitrate factors go by what `split` leaves, so it mustn't take these out of their
// reach.
test "the units that FORMAT.md lists name no basis" {
  weights = "ppb μg/l ug/l ppm mg/l mg/kg g/l"
  moles = "μmol/l umol/l μmol/kg umol/kg μm um μeq/l ueq/l mmol/l mm meq/l mol/l"
  for unit in "{weights} {moles}".words() { expect split(unit) == (unit, none) }
}

test "a unit with no n in it names no basis" (text: Text) {
  unit = text.replace("n", "")
  expect split(unit) == (unit, none)
  expect split("{unit}-n-{unit}").1 == :nitrogen
}

// A unit, cut where a basis could be written. Some have signs of their own.
table Place          | before: Str         | after: Str {
  first              | ""                  | "mg/L"
  middle             | "mg"                | "/L"
  last               | "mg/L"              | ""
  before_power       | "mg"                | "L-1"
  after_power        | "mgL-1"             | ""
  before_superscript | "mg"                | "L⁻¹"
  before_meters      | "mg"                | "m–3"
  before_words       | ""                  | "parts-per-million"
  after_words        | "grains_per_gallon" | ""
  before_round       | "µmol"              | "/(kg-sw)"
  before_square      | "mg"                | "/[dm3]"
}

table TypedSign      | text: Str {
  open_round         | "("
  close_round        | ")"
  open_square        | "["
  close_square       | "]"
  hyphen             | "-"
  typeset_hyphen     | "\u{2010}"
  unbreakable_hyphen | "\u{2011}"
  en_dash            | "–"
  underscore         | "_"
  charge             | "⁻"
}

table Mark          | text: Str             | basis: Basis {
  symbol            | "N"                   | :nitrogen
  element           | "Nitrogen"            | :nitrogen
  formula_n         | "NO3N"                | :nitrogen
  charged_n         | "NO₃⁻-N"              | :nitrogen
  nitrogen_in_words | "nitrate–as–nitrogen" | :nitrogen
  formula           | "NO3"                 | :ion
  ion_in_words      | "nitrate"             | :ion
}

test "a basis takes the signs that touch it, and leaves the rest" (
  left: List<TypedSign>,
  right: List<TypedSign>,
) {
  (opening, closing) = (left.map(sign => sign.text).join(""), right.map(sign => sign.text).join(""))
  for place in Place.all {
    for mark in Mark.all {
      marked = Quantity("NO3", "{place.before}{opening}{mark.text}{closing}{place.after}")
      plain = Quantity("NO3", "{place.before}{place.after}")
      expect split(marked.unit) == (plain.unit, mark.basis)
    }
  }
}

// Half a pair of brackets would leave a unit that nothing can be compared with.
test "a pair of brackets goes together" {
  expect split(each("n(gpg)", "no3-n(gpg)", "(gpg)-n", "(gpg-n)")) == ("gpg", :nitrogen)
  expect split(each("(gr-no3)/gal", "gr(no3/gal)", "(gr/gal)-as-no3")) == ("gr/gal", :ion)
}

test "a square bracket takes its partner too" {
  expect split(each("no3-n[mg/l]", "[mgn]/l", "[mg/l]-n")) == ("mg/l", :nitrogen)
}

test "an as goes with its basis, on either side" {
  unit = each("gpg-as-n", "gpg(as_n)", "gpg-asn", "asn-gpg", "no3-n-as-gpg", "no3-gpg-as-n")
  expect split(unit) == ("gpg", :nitrogen)
  expect split("gas-n") == ("gas", :nitrogen)
}

test "a known unit with a basis is found among any hyphens, underscores and round brackets" {
  (first, second, third) = (each("", "(", "_", "-"), each("", ")", "_"), each("", ")", "_", "-as"))
  (mark, basis) = each(("n", Basis.nitrogen), ("no3", Basis.ion))
  expect split("{first}mg{mark}/l{third}") == ("mg/l", basis)
  expect split("{mark}-mg{second}/{first}l{third}") == ("mg/l", basis)
}
