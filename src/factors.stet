// The user's table of conversion factors, and the conversion of a reading by it.
import ./nitrate_units { FactorRange, plausible_factors }
import ./quantity { Quantity }
import ./reading { Reading }
import ./value { Factor, Product, Value, is_scaled }

// A label and a unit as the user spelled them, for the output.
pub data Caption { label: Text, unit: Text }

pub data Conversion { source: Quantity, factor: Factor, target: Quantity, caption: Caption }
pub data Converted { quantity: Quantity, caption: Caption, value: Value<Product> }

pub fn Converted.is_exact_zero(self) -> Bool { @value is :exact(number) and number.units == 0 }

pub type Table { pub readonly rows: List<Conversion> = [] }
  claim every row in @rows { row.flaw() is none }
  claim every i in 0..@rows.size, j in 0..i { clash(@rows[j], @rows[i]) is none }

// What's wrong with a row, by itself or beside another.
pub type RowError =
  | changes_scale
  | unclear_label
  | changes_test
  | changes_itself
  | wrong_nitrate_factor(FactorRange)
  | repeated
  | second_target
  | nitrate_factors_disagree

pub type Unconverted = unclear_basis | no_factor

type TemperatureScale = fahrenheit | celsius

// Units are in lower case here.
table scale_of(unit: Str) -> TemperatureScale? {
  "f" or "°f" or "degf" or "fahrenheit" => :fahrenheit
  "c" or "°c" or "degc" or "celsius"    => :celsius
  else                                  => none
}

fn Conversion.flaw(self) -> RowError? {
  if scale_of(@source.unit) is some(from) and scale_of(@target.unit) is some(to) and from != to {
    return :changes_scale
  }

  if @source.label.is_unclear() or @target.label.is_unclear() { return :unclear_label }

  if (@source.label is :nitrate(_)) != (@target.label is :nitrate(_)) { return :changes_test }
  if @source == @target and @factor != 1 { return :changes_itself }

  if plausible_factors(@source, @target) is some(range) and not range.has(@factor) {
    return :wrong_nitrate_factor(range)
  }

  none
}

fn Conversion.mentions(self, quantity: Quantity) -> Bool {
  @source.label.is_same_test(quantity.label) or @target.label.is_same_test(quantity.label)
}

// A factor that can't be checked alone is checked beside the others. Two rows with one target imply
// a factor between their sources, which is the first's divided by the second's.
fn implies_wrong_factor(a: Conversion, b: Conversion) -> Bool {
  plausible_factors(a.source, a.target) is none
    and plausible_factors(a.source, b.source) is some(range)
    and not range.has_ratio(a.factor, b.factor)
}

fn Conversion.needs_companion(self) -> Bool {
  @source.label is :nitrate(_)
    and @source.label != @target.label
    and plausible_factors(@source, @target) is none
}

// A companion is labeled with the output's basis. Two rows that both change it could both be wrong.
fn Conversion.is_checked_by(self, other: Conversion) -> Bool {
  other.source.label == @target.label and plausible_factors(@source, other.source) is not none
}

fn clash(a: Conversion, b: Conversion) -> RowError? {
  if a.source == b.source { return :repeated }
  is_same_test = a.mentions(b.source) or a.mentions(b.target)
  if is_same_test and (a.target != b.target or a.caption != b.caption) { return :second_target }
  if implies_wrong_factor(a, b) or implies_wrong_factor(b, a) { return :nitrate_factors_disagree }
  none
}

pub fn Table.new() -> Table { Table {} }

pub fn Table.add(edit self, take row: Conversion) {
  claim @rows == if succeeds { old @rows + [old row] } else { old @rows }

  if row.flaw() is some(error) { fail error }
  for earlier in @rows {
    if clash(earlier, row) is some(error) { fail error }
  }

  @rows.push(row)
}

// Finds the first row that changes nitrate's basis by a factor that `add` couldn't check. Its
// companion may come later, so ask only when the table is complete.
pub fn Table.find_unchecked_row(self) -> Int? {
  claim (result is none) == @checks_each_change_of_basis()

  @rows.find_where(
    row => row.needs_companion() and not @rows.any(other => row.is_checked_by(other))
  )
}

pub fn Table.factor_of(self, quantity: Quantity) -> Factor? {
  @rows.first_where(row => row.source == quantity)?.factor
}

pub fn Table.convert(self, reading: Reading) -> Converted {
  // A reading is converted whenever the table has its label and unit, and by that row.
  claim succeeds == @rows.any(row => row.source == reading.quantity)
  claim every row in @rows {
    if succeeds and row.source == reading.quantity {
      result.quantity == row.target
        and result.caption == row.caption
        and is_scaled(result.value, reading.value, row.factor)
    }
  }

  claim (fails Unconverted.unclear_basis)
    == (reading.quantity.label is :bare_nitrate | :unclear_nitrate)

  if reading.quantity.label.is_unclear() { fail Unconverted.unclear_basis }
  row = @rows.first_where(row => row.source == reading.quantity) else fail Unconverted.no_factor
  Converted {
    quantity: row.target,
    caption: row.caption,
    value: value.scale(reading.value, row.factor),
  }
}

pub spec fn Table.has_factor(self, quantity: Quantity) -> Bool {
  any row in @rows { row.source == quantity }
}

pub spec fn Table.has_same_factor(self, a: Quantity, b: Quantity) -> Bool {
  any first in @rows, second in @rows {
    first.source == a and second.source == b and first.factor == second.factor
  }
}

// Each factor from one basis to the other has been held to a range: by itself, or as a multiple of
// a factor that keeps the basis and has the same target.
pub spec fn Table.checks_each_change_of_basis(self) -> Bool {
  every row in @rows {
    row.source.label is not :nitrate(_)
      or row.source.label == row.target.label
      or (plausible_factors(row.source, row.target) is some(range) and range.has(row.factor))
      or any other in @rows {
        other.source.label == other.target.label
          and other.target == row.target
          and plausible_factors(row.source, other.source) is some(range)
          and range.has_ratio(row.factor, other.factor)
      }
  }
}

// Whatever the table, two readings of one test come out under one label and in one unit.
pub proof fn units_are_consistent(factors: Table, a: Reading, b: Reading) {
  require factors.has_factor(a.quantity), factors.has_factor(b.quantity)
  require a.quantity.label == b.quantity.label
    or (a.quantity.label is :nitrate(_) and b.quantity.label is :nitrate(_))

  claim factors.convert(a).caption == factors.convert(b).caption
}

// Whatever the table, 10 ppm of nitrogen comes out as far more nitrate than 10 ppm of the ion does.
// That holds in any unit that doesn't count moles, whichever unit they come out in.
pub proof fn nitrogen_never_passes_for_ion(factors: Table, ion: Reading, nitrogen: Reading) {
  require factors.has_factor(ion.quantity), factors.has_factor(nitrogen.quantity)
  require ion.quantity.label == :nitrate(:ion), nitrogen.quantity.label == :nitrate(:nitrogen)
  require ion.value == nitrogen.value
  require is_same_weight(ion.quantity.bare_unit, nitrogen.quantity.bare_unit)

  claim top(factors.convert(nitrogen).value) >= 3 * top(factors.convert(ion).value)

  ion_row = factors.rows.first_where(row => row.source == ion.quantity) else return
  nitrogen_row = factors.rows.first_where(row => row.source == nitrogen.quantity) else return

  // The table of known units names these one by one, where `is_same_weight` looks for "mol".
  prove "μmol/l".contains("mol") and "umol/l".contains("mol") and "mmol/l".contains("mol")
  prove "μmol/kg".contains("mol") and "umol/kg".contains("mol") and "mol/l".contains("mol")
  prove nitrogen_row.factor.units >= 3 * ion_row.factor.units
  prove is_scaled(factors.convert(ion).value, ion.value, ion_row.factor)
  prove is_scaled(factors.convert(nitrogen).value, ion.value, nitrogen_row.factor)
}

spec fn is_same_weight(a: Str, b: Str) -> Bool {
  spec is_molar = a.contains("mol") or a is "mm" | "μm" | "um" | "nm" | "meq/l" | "μeq/l" | "ueq/l"
  (a == b and not is_molar) or (a is "ppm" | "mg/l" and b is "ppm" | "mg/l")
}

// Whatever the table, a row between known units keeps the amount of nitrate to within 15%. Taking
// one kind for the other would change it more than fourfold.
pub proof fn nitrate_is_conserved(factors: Table, row: Conversion, before: Int, after: Int) {
  require factors.rows.has(row)
  require nitrate_in_one(row.source) == before, nitrate_in_one(row.target) == after

  claim 85 * before * 1_000_000_000
    <= 100 * row.factor.units * after
    <= 115 * before * 1_000_000_000
}

// How much nitrate a reading of 1 stands for, counted in 868ths of a µmol/L, since 868 is 14 * 62.
spec fn nitrate_in_one(quantity: Quantity) -> Int? {
  :nitrate(basis) = quantity.label else return none
  microgram = if basis == :ion { 14 } else { 62 }
  match quantity.bare_unit {
    "ppb" | "μg/l" | "ug/l" => microgram
    "ppm" | "mg/l" | "mg/kg" => 1000 * microgram
    "g/l" => 1_000_000 * microgram
    "μmol/l" | "umol/l" | "μmol/kg" | "umol/kg" | "μm" | "um" | "μeq/l" | "ueq/l" => 868
    "mmol/l" | "mm" | "meq/l" => 868_000
    "mol/l" => 868_000_000
    else => none
  }
}

spec fn top(value: Value<Product>) -> Int {
  match value {
    :exact(number) | :below(number) | :above(number) | :between(_, number) => number.units
  }
}
