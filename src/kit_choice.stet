// Chooses a reading's kit: the one that it names, or else the one in use under its heading.
import ./headings { Heading }
import ./kits { Kit, KitError, Kits, Name }
import ./reading { Shorthand }

pub fn kit_for(written: Shorthand, heading: Heading?, kits: Kits) -> read Kit? {
  from kits
  claim fails
    == (written.kit_name is some(name)
      and every row in kits.rows { not row.is_named(Name(name), written.quantity.label) })
  claim if succeeds { is_kit_of(result, written, heading, kits) }

  label = written.quantity.label
  if written.kit_name is some(name) {
    return kits.named(Name(name), label) else fail KitError.unknown_kit
  }

  Heading { date, tank } = try heading
  kits.in_use(label, date, Name(tank))
}

// It's the kit that the reading names, or else the last to begin for its date and tank, if any has.
spec fn is_kit_of(chosen: read Kit?, written: Shorthand, heading: Heading?, kits: Kits) -> Bool {
  label = written.quantity.label
  if written.kit_name is some(name) {
    return chosen is some(kit) and kits.rows.has(kit) and kit.is_named(Name(name), label)
  }

  Heading { date, tank } = heading else return chosen is none
  match chosen {
    some(kit) => kits.is_latest(kit, label, date, Name(tank))
    none => every row in kits.rows { not row.has_begun(label, date, Name(tank)) }
  }
}

// Unless a reading names its kit, it never gets one from a later date or another tank.
pub proof fn kit_was_at_hand(written: Shorthand, heading: Heading, kits: Kits) {
  require written.kit_name is none

  claim if kit_for(written, heading, kits) returns some(kit) {
    kit.since is some(since)
      and since <= heading.date
      and (kit.tank is none or kit.tank == Name(heading.tank))
  }
}
