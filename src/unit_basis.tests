test "a basis is taken out of its unit" {
  expect split(each("mg-n/l", "mgn/l", "n-mg/l", "mg/l-as-n", "mgno3n/l")) == ("mg/l", :nitrogen)
  expect split(each("mg-no3/l", "no3-mg/l", "mg/l(nitrate)")) == ("mg/l", :ion)
  expect split("mgnl-1").1 == :nitrogen
}

test "nano isn't nitrogen" {
  expect split("ng-n/l") == ("ng/l", :nitrogen)
  expect split("ng-no3/l") == ("ng/l", :ion)
  expect split(each("nm-n", "nmn", "nm(n)", "n-nm")) == ("nm", :nitrogen)
  expect split("nmno3") == ("nm", :ion)
  expect split("nmoln/l") == ("nmol/l", :nitrogen)
}

test "an n before milli or micro is nitrogen" {
  unit = each("mg/l", "mg/dm3", "mmol/l", "mm", "meq/l", "μg/l", "ug/l", "umol/l", "um")
  expect split("n{unit}") == (unit, :nitrogen)
}

test "any other unit is left as it is" {
  unit = each(
    "",
    "ng/l",
    "nmol/l",
    "nm",
    "grains/gallon",
    "parts-per-million",
    "units",
    "tropfen",
    "nm/l",
    "nmoles/l",
    "number",
  )
  expect split(unit) == (unit, none)
}

// The claims on nitrate factors go by what `split` leaves, so it mustn't take these out of their
// reach.
test "the units that FORMAT.md lists name no basis" {
  weights = "ppb μg/l ug/l ppm mg/l mg/kg g/l"
  moles = "μmol/l umol/l μmol/kg umol/kg μm um μeq/l ueq/l mmol/l mm meq/l mol/l"
  for unit in "{weights} {moles}".words() { expect split(unit) == (unit, none) }
}

test "a unit with no n in it names no basis" (text: Text) {
  unit = text.replace("n", "")
  expect split(unit) == (unit, none)
  expect split("{unit}-n-{unit}").1 == :nitrogen
}
