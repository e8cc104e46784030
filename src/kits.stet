// The user's test kits: which of them took a reading, and what it adds to that reading.
import time
import unicode
import ./factors { Converted, Table, Unconverted }
import ./quantity { Label, Quantity }
import ./reading { Reading, Shorthand }
import ./value { Limit, Measured, Product, Value }

// A kit's or a tank's name, in a form that ignores case and spacing.
pub type Name { key: Text }

pub fn Name.new(text: Str) -> Name {
  Name { key: unicode.name_key(unicode.words(text).join(" ")) }
}

// How one kit reads one test.
pub data Kit {
  name: Name,
  spelling: Text,  // of its name, for the output
  quantity: Quantity,
  lowest: Limit?,
  tank: Name?,
  since: time.Date?,
}

pub type Kits { pub readonly rows: List<Kit> = [] }
  claim every i in 0..@rows.size, j in 0..i { clash(@rows[j], @rows[i]) is none }

// Why two rows can't both be right.
pub type Clash = kit_differs | same_start | one_has_tank

// Why a reading doesn't fit the kits.
pub type KitError = unknown_kit | uncovered_zero | no_limit | other_basis | wrong_unit

fn clash(a: Kit, b: Kit) -> Clash? {
  if not a.quantity.label.is_same_test(b.quantity.label) { return none }
  if a.name == b.name and (a.quantity != b.quantity or a.lowest != b.lowest) { return :kit_differs }
  if a.since is none or b.since is none { return none }
  if a.since == b.since and a.tank == b.tank { return :same_start }

  // Otherwise a misspelled tank would silently get the kit that's meant for the others.
  if (a.tank is none) != (b.tank is none) { return :one_has_tank }
  none
}

pub fn Kits.new() -> Kits { Kits {} }

pub fn Kits.add(edit self, take row: Kit) {
  claim @rows == if succeeds { old @rows + [old row] } else { old @rows }

  for earlier in @rows {
    if clash(earlier, row) is some(error) { fail error }
  }

  @rows.push(row)
}

// A kit's rows for one test read it in the same way, so the first will do.
pub fn Kits.named(self, name: Name, label: Label) -> read Kit? {
  from self
  claim (result is none) == every row in @rows { not row.is_named(name, label) }
  claim if result is some(kit) { @rows.has(kit) and kit.is_named(name, label) }

  @rows.first_where(row => row.name == name and row.quantity.label.is_same_test(label))
}

// The kit that was last brought into use for this test and tank, as of the date.
pub fn Kits.in_use(self, label: Label, date: time.Date, tank: Name) -> read Kit? {
  from self
  claim (result is none) == every row in @rows { not row.has_begun(label, date, tank) }
  claim if result is some(kit) { @is_latest(kit, label, date, tank) }

  var latest: read Kit? = none
  for row in @rows {
    since = row.since else continue
    if since > date or not row.quantity.label.is_same_test(label) { continue }
    if row.tank is some(own) and own != tank { continue }
    if latest?.since is some(later) and later > since { continue }
    latest = row
  }

  latest
}

spec fn Kit.reads(self, label: Label) -> Bool {
  if label is :other(_) { @quantity.label == label } else { @quantity.label is not :other(_) }
}

pub spec fn Kit.is_named(self, name: Name, label: Label) -> Bool { @name == name and @reads(label) }

// It's a dated row for this test and tank, from this date or before.
pub spec fn Kit.has_begun(self, label: Label, date: time.Date, tank: Name) -> Bool {
  @reads(label) and (@tank is none or @tank == tank) and @since is some(since) and since <= date
}

// Every other row that has begun is older, so the order of the rows never decides.
pub spec fn Kits.is_latest(self, kit: Kit, label: Label, date: time.Date, tank: Name) -> Bool {
  @rows.has(kit) and kit.has_begun(label, date, tank) and every row in @rows {
    if row != kit and row.has_begun(label, date, tank) {
      row.since is some(earlier) and kit.since is some(later) and earlier < later
    }
  }
}

// Whether it's a zero that may only mean "under the limit", which nothing but its kit could settle.
pub fn Kits.is_doubtful_zero(self, shown: Converted, conversions: Table) -> Bool {
  claim result == (shown.is_exact_zero() and @gives_limit(shown.caption.label, conversions))

  shown.is_exact_zero()
    and conversions.rows.any(
      row => row.caption.label == shown.caption.label and @has_limit_for(row.source)
    )
}

fn Kits.has_limit_for(self, quantity: Quantity) -> Bool {
  @rows.any(kit => kit.lowest is not none and kit.quantity == quantity)
}

pub spec fn Kit.comes_out_as(self, to_label: Str, conversions: Table) -> Bool {
  any row in conversions.rows { row.source == @quantity and row.caption.label == to_label }
}

// Some row gives a limit for this test of the output, whatever its own label, tank and date.
pub spec fn Kits.gives_limit(self, to_label: Str, conversions: Table) -> Bool {
  any kit in @rows {
    kit.lowest is not none and kit.comes_out_as(to_label, conversions)
  }
}

// Writes out in full a reading of this kit's test.
pub fn Kit.complete(self, written: Shorthand, conversions: Table) -> Reading {
  claim succeeds == @accepts(written, conversions)
  claim if succeeds {
    result.quantity.label == @quantity.label
      and result.quantity.unit == @unit_of(written)
      and @is_value_of(result.value, written.value)
      and conversions.has_same_factor(result.quantity, @quantity)
  }

  measured = @with_limit(written.value) else fail KitError.no_limit
  quantity = @fill_in(written.quantity)

  // The limit is in the kit's unit, so it says nothing of a number in a unit of another size.
  factor = conversions.factor_of(quantity) else fail Unconverted.no_factor
  if conversions.factor_of(@quantity) != factor { fail KitError.wrong_unit }
  Reading { quantity, value: measured }
}

spec fn Kit.unit_of(self, written: Shorthand) -> Str {
  if written.quantity.unit == "" { @quantity.unit } else { written.quantity.unit }
}

// ND has a limit to stand for, nothing is unclear or on another basis, and the unit is the right
// size.
pub spec fn Kit.accepts(self, written: Shorthand, conversions: Table) -> Bool {
  full = written.quantity.or_else(@quantity)
  (written.value is not none or @lowest is not none)
    and written.quantity.label is not :unclear_nitrate
    and full.label == @quantity.label
    and conversions.has_same_factor(full, @quantity)
}

pub spec fn Kit.is_value_of(self, measured: Measured, written: Measured?) -> Bool {
  if @lowest is some(lowest) and (written is none or (written is some(:exact(n)) and n < lowest)) {
    measured is :below(limit) and limit == lowest
  } else {
    written == measured
  }
}

// Takes none for ND, and gives it back if there's no limit to put in its place.
fn Kit.with_limit(self, written: Measured?) -> Measured? {
  lowest = @lowest else return written
  match written {
    none => :below(lowest)
    some(:exact(number)) if number < lowest => :below(lowest)
    some(_) => written
  }
}

fn Kit.fill_in(self, written: Quantity) -> Quantity {
  if written.label is :unclear_nitrate { fail Unconverted.unclear_basis }
  quantity = written.or_else(@quantity)
  if quantity.label != @quantity.label { fail KitError.other_basis }
  quantity
}

// Whatever a reading says, its numbers come out on its kit's basis and by its kit's own factor, and
// none is exact that the kit couldn't have measured.
pub proof fn kit_could_have_measured(written: Shorthand, kit: Kit, conversions: Table) {
  claim if kit.complete(written, conversions) returns full {
    is_measured_by(kit, conversions.convert(full).value, written, conversions)
  }
}

spec fn is_measured_by(
  kit: Kit,
  shown: Value<Product>,
  written: Shorthand,
  conversions: Table,
) -> Bool {
  any row in conversions.rows {
    row.source == kit.quantity
      and written.quantity.label is not :unclear_nitrate
      and (written.quantity.label is :bare_nitrate or written.quantity.label == row.source.label)
      and match shown {
        :exact(product) => written.value is some(:exact(number))
          and value.is_product(product, number, row.factor)
          and not (kit.lowest is some(lowest) and number < lowest)
        else => (written.value is some(measured) and value.is_scaled(shown, measured, row.factor))
          or (shown is :below(product)
            and kit.lowest is some(lowest)
            and value.is_product(product, lowest, row.factor))
      }
  }
}
