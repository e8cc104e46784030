// The user's table of conversion factors, and the conversion of a reading by it.
import ./quantity { Basis, Quantity }
import ./reading { Reading }
import ./value { Factor, Product, Value, is_scaled }

// A label and a unit as the user spelled them, for the output.
pub data Caption { label: Text, unit: Text }

pub data Conversion { source: Quantity, factor: Factor, target: Quantity, caption: Caption }
pub data Converted { quantity: Quantity, caption: Caption, value: Value<Product> }

pub type Table { pub readonly rows: List<Conversion> = [] }
  claim every row in @rows { row.flaw() is none }
  claim every i in 0..@rows.size, j in 0..i { clash(@rows[j], @rows[i]) is none }

// What's wrong with a row, by itself or beside another.
pub type RowError =
  | unclear_label
  | changes_test
  | changes_itself
  | wrong_nitrate_factor(FactorRange)
  | repeated
  | second_target

pub data FactorRange { low: Factor, high: Factor }

pub type Unconverted = unclear_basis | no_factor

// The ion weighs about 4.43 times as much as its nitrogen. These ranges leave the digits to the
// user, and room for the density of seawater, but not for a factor that's inverted or left at 1.
table plausible_factors(from: Basis, to: Basis) -> FactorRange {
  :nitrogen | :ion      => FactorRange { low: 4, high: 5 }
  :ion      | :nitrogen => FactorRange { low: 0.2, high: 0.25 }
  _         | _         => FactorRange { low: 0.9, high: 1.1 }
}

// Other units are left to the user. In mmol/L, for one, both kinds of nitrate have the same number.
fn is_kit_unit(unit: Str) -> Bool { unit == "mg/l" or unit == "ppm" }

fn Conversion.flaw(self) -> RowError? {
  if @source.label is :unclear_nitrate or @target.label is :unclear_nitrate {
    return :unclear_label
  }

  if (@source.label is :nitrate(_)) != (@target.label is :nitrate(_)) { return :changes_test }
  if @source == @target and @factor != 1 { return :changes_itself }

  if (@source.label, @target.label) is (:nitrate(from), :nitrate(to))
      and is_kit_unit(@source.unit)
      and is_kit_unit(@target.unit) {
    range = plausible_factors(from, to)
    if not (range.low <= @factor <= range.high) { return :wrong_nitrate_factor(range) }
  }

  none
}

fn Conversion.mentions(self, quantity: Quantity) -> Bool {
  @source.label.is_same_test(quantity.label) or @target.label.is_same_test(quantity.label)
}

fn clash(a: Conversion, b: Conversion) -> RowError? {
  if a.source == b.source { return :repeated }
  is_same_test = a.mentions(b.source) or a.mentions(b.target)
  if is_same_test and (a.target != b.target or a.caption != b.caption) { return :second_target }
  none
}

pub fn Table.new() -> Table { Table {} }

pub fn Table.add(edit self, take row: Conversion) {
  claim @rows == if succeeds { old @rows + [old row] } else { old @rows }

  if row.flaw() is some(error) { fail error }
  for earlier in @rows {
    if clash(earlier, row) is some(error) { fail error }
  }

  @rows.push(row)
}

pub fn Table.convert(self, reading: Reading) -> Converted {
  // A reading is converted whenever the table has its label and unit, and by that row.
  claim succeeds == @rows.any(row => row.source == reading.quantity)
  claim every row in @rows {
    if succeeds and row.source == reading.quantity {
      result.quantity == row.target
        and result.caption == row.caption
        and is_scaled(result.value, reading.value, row.factor)
    }
  }

  claim (fails Unconverted.unclear_basis) == (reading.quantity.label is :unclear_nitrate)

  if reading.quantity.label is :unclear_nitrate { fail Unconverted.unclear_basis }
  row = @rows.first_where(row => row.source == reading.quantity) else fail Unconverted.no_factor
  Converted {
    quantity: row.target,
    caption: row.caption,
    value: value.scale(reading.value, row.factor),
  }
}

spec fn Table.has_factor(self, quantity: Quantity) -> Bool {
  any row in @rows { row.source == quantity }
}

// Whatever the table, two readings of one test come out under one label and in one unit.
pub proof fn units_are_consistent(factors: Table, a: Reading, b: Reading) {
  require factors.has_factor(a.quantity), factors.has_factor(b.quantity)
  require a.quantity.label == b.quantity.label
    or (a.quantity.label is :nitrate(_) and b.quantity.label is :nitrate(_))

  claim factors.convert(a).caption == factors.convert(b).caption
}

// Whatever the table, 10 ppm of nitrogen comes out as far more nitrate than 10 ppm of the ion does.
pub proof fn nitrogen_never_passes_for_ion(factors: Table, ion: Reading, nitrogen: Reading) {
  require factors.has_factor(ion.quantity), factors.has_factor(nitrogen.quantity)
  require ion.quantity.label == :nitrate(:ion), nitrogen.quantity.label == :nitrate(:nitrogen)
  require ion.value == nitrogen.value
  require is_by_weight(ion.quantity), is_by_weight(nitrogen.quantity)
  require is_by_weight(factors.convert(ion).quantity)

  claim top(factors.convert(nitrogen).value) >= 3 * top(factors.convert(ion).value)

  ion_row = factors.rows.first_where(row => row.source == ion.quantity) else return
  nitrogen_row = factors.rows.first_where(row => row.source == nitrogen.quantity) else return
  prove nitrogen_row.factor.units >= 3 * ion_row.factor.units
  prove is_scaled(factors.convert(ion).value, ion.value, ion_row.factor)
  prove is_scaled(factors.convert(nitrogen).value, ion.value, nitrogen_row.factor)
}

spec fn is_by_weight(quantity: Quantity) -> Bool {
  quantity.unit == "ppm" or quantity.unit == "mg/l"
}

spec fn top(value: Value<Product>) -> Int {
  match value {
    :exact(number) | :below(number) | :above(number) | :between(_, number) => number.units
  }
}
