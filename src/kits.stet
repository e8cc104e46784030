// The user's test kits.
import time
import unicode
import ./quantity { Quantity }
import ./value { Limit }

// A kit's or a tank's name, in a form that ignores case and spacing.
pub type Name { key: Text }

pub fn Name.new(text: Str) -> Name {
  Name { key: unicode.name_key(unicode.words(text).join(" ")) }
}

// How one kit reads one test.
pub data Kit {
  name: Name,
  spelling: Text,  // of its name, for the output
  quantity: Quantity,
  lowest: Limit?,
  tank: Name?,
  since: time.Date?,
}

pub type Kits { pub readonly rows: List<Kit> = [] }
  claim every i in 0..@rows.size, j in 0..i { clash(@rows[j], @rows[i]) is none }

// Why two rows can't both be right.
pub type Clash = kit_differs | same_start | one_has_tank

fn clash(a: Kit, b: Kit) -> Clash? {
  if not a.quantity.label.is_same_test(b.quantity.label) { return none }
  if a.name == b.name and (a.quantity != b.quantity or a.lowest != b.lowest) { return :kit_differs }
  if a.since is none or b.since is none { return none }
  if a.since == b.since and a.tank == b.tank { return :same_start }

  // Otherwise a misspelled tank would silently get the kit that's meant for the others.
  if (a.tank is none) != (b.tank is none) { return :one_has_tank }
  none
}

pub fn Kits.new() -> Kits { Kits {} }

pub fn Kits.add(edit self, take row: Kit) {
  claim @rows == if succeeds { old @rows + [old row] } else { old @rows }

  for earlier in @rows {
    if clash(earlier, row) is some(error) { fail error }
  }

  @rows.push(row)
}
