// A model of the command with --kits, written from the rules in FORMAT.md. Like the model of a
// plain diary, it parses nothing, and shares no code with the program. There are few values of each
// kind, so that rows and readings often meet.
import ./model { with_point }

type Substance = ion | nitrogen | ammonia | ammonia_n | acidity

table Substance.test(self) -> Str {
  :ion or :nitrogen => "NO3"
  :ammonia          => "ammonia"
  :ammonia_n        => "NH3-N"
  :acidity          => "pH"
}

// NH3-N has kits of its own, but comes out with ammonia.
fn Substance.to_label(self) -> Text {
  if self == :ammonia_n { "ammonia" } else { @test() }
}

// The rows of the table of factors. Each converts to its to_label, in mg/L.
table Scale     | substance: Substance | label: Str | unit: Str | thousandths: Int {
  ion_ppm       | :ion                 | "NO3"      | "ppm"     | 1000
  nitrogen_ppm  | :nitrogen            | "NO3-N"    | "ppm"     | 4427
  ion_mg        | :ion                 | "NO3"      | "mg/L"    | 1000
  nitrogen_mg   | :nitrogen            | "NO3-N"    | "mg-N/L"  | 4427
  ion_ppb       | :ion                 | "NO3"      | "ppb"     | 1
  ion_mmol      | :ion                 | "NO3"      | "mmol/L"  | 62_000
  nitrogen_mmol | :nitrogen            | "NO3-N"    | "mmol/L"  | 62_000
  ammonia_ppm   | :ammonia             | "ammonia"  | "ppm"     | 1000
  ammonia_ppb   | :ammonia             | "ammonia"  | "ppb"     | 1
  ammonia_n     | :ammonia_n           | "NH3-N"    | "ppm"     | 1216
  acidity       | :acidity             | "pH"       | ""        | 1000
}

// A label with no substance is unclear.
table Wording | text: Str       | test: Str | substance: Substance? {
  bare        | "nitrate"       | "NO3"     | none
  plural      | "Nitrates:"     | "NO3"     | none
  ion         | "NO₃"           | "NO3"     | :ion
  nitrogen    | "nitrate  as N" | "NO3"     | :nitrogen
  muddled     | "NO3 (N)"       | "NO3"     | none
  ammonia     | "Ammonia"       | "ammonia" | :ammonia
  ammonia_n   | "nh3-n"         | "NH3-N"   | :ammonia_n
  acidity     | "ph"            | "pH"      | :acidity
}

table Unit | text: Str {
  ppm      | "ppm"
  mg       | "mg/L"
  mg_n     | "mg-N/L"
  ppb      | "ppb"
  mmol     | "mmol/L"
}

table Number | text: Str | hundredths: Int {
  zero       | "0"       | 0
  under_half | "0.49"    | 49
  half       | ".5"      | 50
  under_five | "4.99"    | 499
  five       | "5.0"     | 500
  ten        | "10"      | 1000
}

// A bound is at the number plus 1, and a range runs from the number to that.
type Form = single | not_detected | below | above | range

table Brand | in_kits: Str | in_diary: Str {
  api       | "API"        | "api"
  hach      | "Hach"       | "HACH"
  shop      | "shop"       | "shop"
}

table Tank | in_kits: Str   | in_diary: Str {
  reef     | "reef"         | "Reef"
  living   | "Living  room" | "living ROOM"
}

// These are in order.
table Day | text: Str {
  first   | "2026-02-28"
  second  | "2026-12-31"
  third   | "2027-01-01"
  last    | "9999-01-01"
}

data Row { brand: Brand, scale: Scale, lowest: Number?, tank: Tank?, since: Day? }
data Jotting { wording: Wording, form: Form, number: Number, unit: Unit?, brand: Brand? }

// An entry with no day has a heading that's commented out.
data Entry { day: Day?, tank: Tank, jottings: List<Jotting> }

pub data KitPlan { rows: List<Row>, entries: List<Entry> }

fn Row.is_faulty_after(self, earlier: [Row]) -> Bool {
  same_test = earlier.filter(row => row.scale.substance.test() == @scale.substance.test())
  dated = same_test.filter(row => row.since is not none and @since is not none)
  @lowest == :zero
    or (@since is none and @tank is not none)
    or dated.any(row => row.since == @since and row.tank == @tank)
    or same_test.any(row => row.brand == @brand and (row.scale, row.lowest) != (@scale, @lowest))
    or dated.any(row => (row.tank is none) != (@tank is none))
}

fn Row.text(self) -> Text {
  (lowest, tank, since) = (@lowest?.text else "", @tank?.in_kits else "", @since?.text else "")
  "{@brand.in_kits},{@scale.label},{@scale.unit.upper_ascii()},{lowest},{tank},{since}\n"
}

fn Jotting.text(self) -> Text {
  top = with_point(@number.hundredths + 100, 2)
  value = match @form {
    :single => "{@number.text}"
    :not_detected => "nD"
    :below => "<{top}"
    :above => ">{top}"
    :range => "{@number.text}-{top}"
  }

  name = if @brand is some(brand) { " [{brand.in_diary}]" } else { "" }
  "{@wording.text} {value} {@unit?.text else ""}{name} # [shop]"
}

fn Jotting.kit(self, entry: Entry, rows: [Row]) -> Row? {
  for_test = rows.filter(row => row.scale.substance.test() == @wording.test)
  if @brand is not none { return for_test.first_where(row => row.brand == @brand) }

  today = try entry.day
  for day in Day.all[..Int(today) + 1].reversed() {
    for row in for_test {
      if row.since == day and (row.tank is none or row.tank == entry.tank) { return row }
    }
  }

  none
}

type Reported { code: Text }

// Returns the cells from `test` to `unit`.
fn Jotting.cells(self, kit: Row?) -> Text {
  if @brand is not none and kit is none { fail Reported { code: "unknown_kit" } }
  limit = kit?.lowest?.hundredths
  if @form == :not_detected and limit is none { fail Reported { code: "bad_reading" } }

  kit_substance = kit?.scale.substance
  stated = if @wording is :bare | :plural { kit_substance } else { @wording.substance }
  substance = stated else fail Reported { code: "unclear_basis" }
  if (substance == :ion and @unit == :mg_n) or (kit is not none and kit_substance != substance) {
    fail Reported { code: "unclear_basis" }
  }

  unit = @unit?.text else kit?.scale.unit else ""
  scale = Scale.all.first_where(row => row.substance == substance and row.unit == unit)
  factor = scale?.thousandths else fail Reported { code: "no_factor" }
  if kit is some(row) and row.scale.thousandths != factor { fail Reported { code: "wrong_unit" } }

  number = with_point(@number.hundredths * factor, 5)
  top = with_point((@number.hundredths + 100) * factor, 5)
  cells = match @form {
    :single | :not_detected => if limit is some(lowest)
        and (@form == :not_detected or @number.hundredths < lowest) {
      "below,,,{with_point(lowest * factor, 5)}"
    } else {
      "exact,{number},,"
    }
    :below => "below,,,{top}"
    :above => "above,,{top},"
    :range => "range,,{number},{top}"
  }

  "{substance.to_label()},{cells},mg/L"
}

fn is_zero_with_limit(cells: Str, rows: [Row]) -> Bool {
  limited = rows.filter(row => row.lowest is not none)
  limited.any(row => cells.starts_with("{row.scale.substance.to_label()},exact,0,"))
}

pub type KitModel {
  pub readonly factors: Text = "label,unit,multiply_by,to_label,to_unit\n",
  pub readonly kits: Text = "kit,label,unit,lowest,tank,since\n",
  pub readonly faulty_rows: List<(Text, Int)> = [],  // each with the line that it was left out of
  pub readonly diary: Text = "",
  pub readonly csv: Text = "line,date,tank,test,kind,value,low,high,unit,problem,original,kit\n",
  pub readonly reported_lines: List<Text> = [],
}

pub fn KitModel.new(plan: KitPlan) -> KitModel {
  var model = KitModel {}, rows = List<Row>()
  for scale in Scale.all {
    factor = with_point(scale.thousandths, 3)
    model.factors += "{scale.label},{scale.unit},{factor},{scale.substance.to_label()},mg/L\n"
  }

  for row in plan.rows {
    if row.is_faulty_after(rows) {
      model.faulty_rows.push((row.text(), rows.size + 2))
    } else {
      model.kits += row.text()
      rows.push(row)
    }
  }

  for entry in plan.entries {
    if not entry.jottings.is_empty() { model.add_entry(entry, rows) }
  }

  model
}

fn KitModel.add_entry(edit self, entry: Entry, rows: [Row]) {
  @diary += "{entry.day?.text else "# 2027-01-01"} {entry.tank.in_diary}\n"
  place = if entry.day is some(day) { "{day.text},{entry.tank.in_diary}" } else { "," }
  for jotting in entry.jottings {
    @diary += "  {jotting.text()}\n"
    (line, kit) = (@diary.count("\n"), jotting.kit(entry, rows))
    @csv += {
      cells = jotting.cells(kit)
      if entry.day is none { fail Reported { code: "no_heading" } }
      if kit is none and is_zero_with_limit(cells, rows) { fail Reported { code: "unknown_kit" } }
      "{line},{place},{cells},,{jotting.text()},{kit?.brand.in_kits else ""}\n"
    } catch Reported(problem) {
      @reported_lines.push("{line}")
      "{line},{place},,,,,,,{problem.code},{jotting.text()},\n"
    }
  }
}
