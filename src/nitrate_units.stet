// Which factors could be right between two ways of measuring nitrate. Nothing is converted by these
// numbers. They only catch a table that would confuse the ion with its nitrogen.
import ./quantity { Quantity }
import ./value { Factor, NinePlaces }

pub data FactorRange { low: Factor, high: Factor }

// A mole of the ion holds a mole of nitrogen, so in moles the basis makes no difference.
type Measure = ion_weight | nitrogen_weight | moles

// A mole of the ion weighs 62 g, and its nitrogen 14 g. These ranges leave the digits to the user,
// and room for the density of seawater, but not for a factor that's inverted or left at 1.
table plausible_thousandths(from: Measure, to: Measure) -> (Int, Int) {
  :nitrogen_weight | :ion_weight      => (4000, 5000)
  :ion_weight      | :nitrogen_weight => (200, 250)
  :moles           | :ion_weight      => (55_000, 70_000)
  :ion_weight      | :moles           => (14, 18)
  :moles           | :nitrogen_weight => (12_500, 15_500)
  :nitrogen_weight | :moles           => (64, 80)
  _                | _                => (900, 1100)
}

// Of a gram or a mole, in a liter or a kilogram of water.
type Prefix = micro | milli | whole

type Counts = grams | moles

// The units that FORMAT.md calls known. They're in lower case here, so "mm" is mM.
table known_unit(unit: Str) -> (Prefix, Counts)? {
  "ppb" or "μg/l" or "ug/l"          => (:micro, :grams)
  "ppm" or "mg/l" or "mg/kg"         => (:milli, :grams)
  "g/l"                              => (:whole, :grams)
  "μmol/l" or "umol/l" or "μmol/kg" or "umol/kg" => (:micro, :moles)
  "μm" or "um" or "μeq/l" or "ueq/l" => (:micro, :moles)
  "mmol/l" or "mm" or "meq/l"        => (:milli, :moles)
  "mol/l"                            => (:whole, :moles)
  else                               => none
}

pub fn is_known(unit: Str) -> Bool { known_unit(unit) is not none }

fn prefix_of(unit: Str) -> Prefix? { (try known_unit(unit)).0 }

table millionths_between(from: Prefix, to: Prefix) -> Int {
  :micro | :whole => 1
  :micro | :milli => 1000
  :milli | :whole => 1000
  :milli | :micro => 1_000_000_000
  :whole | :milli => 1_000_000_000
  :whole | :micro => 1_000_000_000_000
  _      | _      => 1_000_000
}

// An unknown unit is taken for a weight unless it plainly counts moles, since weights are where the
// two kinds can be confused.
fn counts_moles(unit: Str) -> Bool {
  if known_unit(unit) is some((_, counts)) { return counts == :moles }
  unit.contains("mol") or unit == "nm"
}

fn measure_of(quantity: Quantity) -> Measure? {
  :nitrate(basis) = quantity.label else return none
  if counts_moles(quantity.bare_unit) { return :moles }
  match basis {
    :ion => :ion_weight
    :nitrogen => :nitrogen_weight
  }
}

// Returns none unless both are nitrate, and their units are both known or are the same.
pub fn plausible_factors(from: Quantity, to: Quantity) -> FactorRange? {
  (low, high) = plausible_thousandths(try measure_of(from), try measure_of(to))
  millionths = if from.bare_unit == to.bare_unit {
    1_000_000
  } else {
    millionths_between(try prefix_of(from.bare_unit), try prefix_of(to.bare_unit))
  }

  FactorRange { low: NinePlaces.units(low * millionths), high: NinePlaces.units(high * millionths) }
}

pub fn FactorRange.has(self, factor: Factor) -> Bool { @low <= factor <= @high }

// Whether a / b is in the range, worked out without rounding.
pub fn FactorRange.has_ratio(self, a: Factor, b: Factor) -> Bool {
  i128(@low.units) * b.units <= i128(a.units) * 1_000_000_000 <= i128(@high.units) * b.units
}
