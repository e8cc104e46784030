// Converts one line that's taken for a reading, or says why it can't.
import ./factors { Converted, Table, Unconverted }
import ./headings { Heading }
import ./kit_choice { kit_for }
import ./kits { Kit, KitError, Kits }
import ./reading { Reading, ReadingError, Shorthand }
import ./value { ValueError }

pub type Problem =
  | unclear_basis
  | no_factor
  | bad_reading(ReadingError)
  | bad_value(ValueError)
  | bad_for_kit(KitError)
  | bad_heading
  | no_heading
  | no_readings

pub type Outcome = converted(Converted, kit: Text?) | reported(Problem)

pub fn convert_line(line: Str, heading: Heading?, conversions: Table, kits: Kits?) -> Outcome {
  claim if heading is none { result is :reported(_) }
  claim is_outcome_of(result, line, heading, conversions, kits)

  // If the kits give a test a detection limit, a zero for it is exact only by a kit that has none.
  claim if kits is some(described)
      and result is :converted(shown, name)
      and shown.value is :exact(number)
      and number.units == 0
      and described.gives_limit(shown.caption.label, conversions) {
    any kit in described.rows {
      name == kit.spelling
        and kit.lowest is none
        and kit.comes_out_as(shown.caption.label, conversions)
    }
  }

  convert_or_fail(line, heading, conversions, kits) catch e {
    :reported(match e {
      ReadingError(error) => :bad_reading(error)
      ValueError(error) => :bad_value(error)
      KitError(error) => :bad_for_kit(error)
      Unconverted(:unclear_basis) => :unclear_basis
      Unconverted(:no_factor) => :no_factor
      NoHeading => :no_heading
    })
  }
}

type NoHeading {}

// A line with several problems is reported for just the first, so the order of these steps is a
// rule, which NOTES.md gives: the reading's own problems, then a missing heading, and last a zero
// that no kit covers. With no heading there's no dated kit, so the heading is what needs mending.
fn convert_or_fail(line: Str, heading: Heading?, conversions: Table, kits: Kits?) -> Outcome {
  (full, kit) = read_in_full(line, heading, conversions, kits)
  shown = conversions.convert(full)
  if heading is none { fail NoHeading {} }
  if kit is none and kits is some(described) and described.is_doubtful_zero(shown, conversions) {
    fail KitError.uncovered_zero
  }

  :converted(shown, kit?.spelling)
}

// Returns the reading with all that its kit adds, and that kit.
fn read_in_full(
  line: Str,
  heading: Heading?,
  conversions: Table,
  kits: Kits?,
) -> (Reading, read Kit?) {
  described = kits else return (reading.parse(line), none)
  written = reading.parse_shorthand(line)
  if kit_for(written, heading, described) is some(kit) {
    return (kit.complete(written, conversions), kit)
  }

  measured = written.value else fail ReadingError.no_value
  (Reading { quantity: written.quantity, value: measured }, none)
}

// What has to become of a reading: it's the table's conversion of this line, or says why there's
// none.
pub spec fn is_outcome_of(
  outcome: Outcome,
  line: Str,
  heading: Heading?,
  conversions: Table,
  kits: Kits?,
) -> Bool {
  described = kits else return is_plain_outcome_of(outcome, line, heading, conversions)
  if reading.parse_shorthand(line) returns written {
    if kit_for(written, heading, described) returns chosen {
      match chosen {
        some(kit) => is_outcome_by_kit(outcome, written, kit, heading, conversions)
        none => is_outcome_by_no_kit(outcome, written, heading, conversions, described)
      }
    } else {
      outcome is :reported(:bad_for_kit(:unknown_kit))
    }
  } else {
    outcome is :reported(:bad_reading(_) | :bad_value(_))
  }
}

spec fn is_outcome_by_kit(
  outcome: Outcome,
  written: Shorthand,
  kit: Kit,
  heading: Heading?,
  conversions: Table,
) -> Bool {
  if kit.complete(written, conversions) returns full {
    is_conversion_of(outcome, full, kit.spelling, heading, conversions)
  } else {
    outcome is :reported(:bad_for_kit(_) | :unclear_basis | :no_factor)
  }
}

spec fn is_outcome_by_no_kit(
  outcome: Outcome,
  written: Shorthand,
  heading: Heading?,
  conversions: Table,
  kits: Kits,
) -> Bool {
  measured = written.value else return outcome is :reported(:bad_reading(_))
  spec has_limit = any row in conversions.rows {
    row.source == written.quantity and kits.gives_limit(row.caption.label, conversions)
  }

  if measured == :exact(0) and has_limit and heading is not none {
    return outcome is :reported(:bad_for_kit(:uncovered_zero))
  }

  full = Reading { quantity: written.quantity, value: measured }
  is_conversion_of(outcome, full, none, heading, conversions)
}

// This is all that happens without --kits.
spec fn is_plain_outcome_of(
  outcome: Outcome,
  line: Str,
  heading: Heading?,
  conversions: Table,
) -> Bool {
  if reading.parse(line) returns parsed {
    is_conversion_of(outcome, parsed, none, heading, conversions)
  } else {
    outcome is :reported(:bad_reading(_) | :bad_value(_))
  }
}

spec fn is_conversion_of(
  outcome: Outcome,
  full: Reading,
  kit: Text?,
  heading: Heading?,
  conversions: Table,
) -> Bool {
  if full.quantity.label is :bare_nitrate | :unclear_nitrate {
    outcome is :reported(:unclear_basis)
  } else if not conversions.has_factor(full.quantity) {
    outcome is :reported(:no_factor)
  } else if heading is none {
    outcome is :reported(:no_heading)
  } else {
    conversions.convert(full) returns expected and outcome == :converted(expected, kit)
  }
}
