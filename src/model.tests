// A model of the command that never parses anything. It generates what a table and a diary mean,
// and from that writes both of them and the CSV. It shares no code with the program.

// A number's own digits are generated, since a generated count of billionths would be mostly tiny.
type Whole = Int where 0 <= it < 9_000_000_000
type Digit = Int where 0 <= it <= 9
type Decimals = List<Digit> where it.size <= 9
type Notation = plain | zero_padded | bare_point
data Number { whole: Whole, decimals: Decimals, notation: Notation }

fn Number.billionths(self) -> Int {
  var count: Int = @whole
  for place in 0..9 { count = count * 10 + (@decimals.get(place) else 0) }
  count
}

fn Number.written(self) -> Text {
  decimals = @decimals.map(digit => "{digit}").join("")
  if decimals == "" {
    return if @notation == :bare_point { "{@whole}." } else { "{@whole}" }
  }

  match @notation {
    :zero_padded => "0{@whole}.{decimals.pad_end(9, '0')}"
    :bare_point if @whole == 0 => ".{decimals}"
    else => "{@whole}.{decimals}"
  }
}

// Returns the number, or 9 billion in its place if it isn't above the other.
fn Number.written_above(self, billionths: Int) -> (Text, Int) {
  if @billionths() > billionths { return (@written(), @billionths()) }
  ("9000000000", 9_000_000_000_000_000_000)
}

pub fn with_point(units: i128, places: Int) -> Text {
  var text = "{units}".pad_start(places + 1, '0')
  text.insert(text.size - places, ".")
  while text.ends_with("0") { _ = text.pop() }
  text.trim_suffix(".")
}

// The table's possible rows. A reading of 1 stands for so many µmol/L of nitrate, or 0 if it's
// none.
table Source     | label: Str     | unit: Str | micromoles: F64 {
  ion_ppm        | "NO3"          | "ppm"     | 16.128
  nitrogen_ppm   | "NO3-N"        | "ppm"     | 71.393
  ion_ppb        | "nitrate ion"  | "ppb"     | 0.016128
  nitrogen_ppb   | "nitrate as N" | "ppb"     | 0.071393
  ion_moles      | "NO3"          | "mmol/L"  | 1000.0
  nitrogen_moles | "NO3-N"        | "mmol/L"  | 1000.0
  phosphate      | "PO4"          | "ppb"     | 0.0
  acidity        | "pH"           | ""        | 0.0
}

// What the table puts nitrate out as.
table Target          | label: Str     | unit: Str | micromoles: F64 {
  ion                 | "NO3"          | "mg/L"    | 16.128
  nitrogen            | "NO3-N"        | "mg/L"    | 71.393
  nitrogen_micrograms | "Nitrate as N" | "µg/L"    | 0.071393
  moles               | "NO3"          | "µM"      | 1.0
  unknown_unit        | "NO3-N"        | "gpg"     | 1222.1
}

type Permille = Int where -40 <= it <= 40

// A nitrate factor is the true one, off by `error`. Any other is `factor`.
data Choice { source: Source, error: Permille, factor: Number }
data Factors { target: Target, missing: Source?, choices: List<Choice>, has_mark: Bool }
data FactorRow { source: Source, written: Text, billionths: Int, label: Text, unit: Text }

// The chosen rows come first, in the order that they were chosen.
fn Factors.rows(self) -> List<FactorRow> {
  one = Number { whole: 1, decimals: [], notation: :plain }
  var rows = List<FactorRow>()
  for choice in @choices + Source.all.map(source => Choice { source, error: 0, factor: one }) {
    source = choice.source
    if source == @missing or rows.any(row => row.source == source) { continue }
    if source.micromoles == 0.0 {
      (written, billionths) = choice.factor.written_above(0)
      rows.push(FactorRow { source, written, billionths, label: source.name, unit: "mg/L" })
      continue
    }

    factor = source.micromoles / @target.micromoles * F64(1000 + choice.error) / 1000.0
    billionths = (factor * 1e9).round().to_int() else panic("it's far below 9 billion")
    written = with_point(billionths, 9)
    rows.push(FactorRow { source, written, billionths, label: @target.label, unit: @target.unit })
  }

  rows
}

// The words around a value, with the row that converts them, or else their problem.
table Wording       | label: Str         | unit: Str       | source: Source? | problem: Str {
  ion               | "NO3"              | "ppm"           | :ion_ppm        | ""
  ion_in_words      | "Nitrate as NO3:"  | "PPM"           | :ion_ppm        | ""
  ion_after         | "nitrate"          | "ppb as NO₃"    | :ion_ppb        | ""
  ion_moles         | "NO₃"              | "mmol/l"        | :ion_moles      | ""
  nitrogen          | "NO3-N"            | "ppm"           | :nitrogen_ppm   | ""
  nitrogen_after    | "NO3"              | "ppm as N"      | :nitrogen_ppm   | ""
  nitrogen_in_words | "Nitrate-nitrogen" | "ppb"           | :nitrogen_ppb   | ""
  nitrogen_moles    | "no3 as n"         | "mmol/L"        | :nitrogen_moles | ""
  phosphate         | "PO4"              | "ppb"           | :phosphate      | ""
  acidity           | "pH:"              | ""              | :acidity        | ""
  bare_nitrate      | "nitrate"          | "ppm"           | none            | "unclear_basis"
  contradiction     | "NO3-N"            | "ppm as NO3"    | none            | "unclear_basis"
  other_unit        | "NO3"              | "g/L"           | none            | "no_factor"
  stray_word        | "NO3"              | "ppm N"         | none            | "bad_reading"
  nearly_dated      | "NO3"              | "ppm 2027-1-04" | none            | "bad_reading"
}

table Shape    | kind: Str | sign: Str {
  exact        | "exact"   | ""
  below        | "below"   | "<"
  spaced_below | "below"   | "< "
  above        | "above"   | ">"
  spaced_above | "above"   | ">  "
  range        | "range"   | "-"
  spaced_range | "range"   | " - "
  dashed_range | "range"   | "–"
  worded_range | "range"   | " to "
}

table Layout    | indent: Str | before_unit: Str | comment: Str   | line_above: Str? {
  plain         | "  "        | " "              | ""             | none
  tight         | "\t"        | ""               | ""             | none
  wide          | " "         | "\u{a0} "        | "  # as N"     | ""
  under_comment | "  "        | " "              | ""             | "# NO3 5 ppm"
  dated         | "  "        | " "              | " #2026-12-01" | " # 2027-01-02 new filter"
  under_dated   | "  "        | " "              | ""             | "# since 2026-12-01"
}

// All that Unicode counts as the end of a line.
table LineEnding | characters: Str {
  lf             | "\n"
  crlf           | "\r\n"
  cr             | "\r"
  vertical_tab   | "\u{b}"
  form_feed      | "\u{c}"
  next_line      | "\u{85}"
  line           | "\u{2028}"
  paragraph      | "\u{2029}"
}

// The ways that a heading can be spoiled. Each still ends the entry above.
table Slip       | before_tank: Str         | is_comment: Bool {
  unreal_date    | "2027-02-29"             | false
  weekday        | "Mon 2027-02-28"         | false
  indented_day   | "  Mon 2027-02-28"       | false
  indented_mark  | "\t*2027-13-00:"         | false
  comment        | "# 2027-02-28"           | true
  tight_comment  | "##2027-02-29"           | true
  double_comment | "#\t# \u{a0}2027-02-28," | true
}

type Tank = reef | pond
data Jotting { wording: Wording, shape: Shape, low: Number, high: Number, layout: Layout }

// An entry has a byte-order mark if it began one of several files that were joined.
data Entry { tank: Tank, has_mark: Bool, has_slip: Bool, slip: Slip, jottings: List<Jotting> }

pub data Plan { factors: Factors, entries: List<Entry>, line_ending: LineEnding }

// Returns the value as the diary has it, and as the columns value, low and high should.
fn Jotting.value_texts(self, factor: Int) -> (Text, Text) {
  (low, sign) = (@low.written(), @shape.sign)
  (high, high_billionths) =
    @high.written_above(if @shape.kind == "range" { @low.billionths() } else { 0 })
  new_low = with_point(i128(@low.billionths()) * factor, 18)
  new_high = with_point(i128(high_billionths) * factor, 18)
  match @shape {
    :exact => (low, "{new_low},,")
    :below | :spaced_below => ("{sign}{high}", ",,{new_high}")
    :above | :spaced_above => ("{sign}{low}", ",{new_low},")
    else => ("{low}{sign}{high}", ",{new_low},{new_high}")
  }
}

pub type Model {
  pub readonly factors: Text = "label,unit,multiply_by,to_label,to_unit\n",
  pub readonly diary: Text = "",
  pub readonly csv: Text = "line,date,tank,test,kind,value,low,high,unit,problem,original\n",
  pub readonly reported_lines: List<Text> = [],
  lines: List<Text> = [],
}

pub fn Model.new(plan: Plan) -> Model {
  var model = Model {}
  rows = plan.factors.rows()
  for row in rows {
    model.factors += "{row.source.label},{row.source.unit},{row.written},{row.label},{row.unit}\n"
  }

  for entry in plan.entries { model.add_entry(entry, rows) }
  model.factors =
    mark_if(plan.factors.has_mark) + model.factors.replace("\n", plan.line_ending.characters)
  model.diary = model.lines.join(plan.line_ending.characters)
  model
}

fn mark_if(has_mark: Bool) -> Text {
  if has_mark { "\u{feff}" } else { "" }
}

fn Model.add_problem(edit self, place: Str, problem: Str, original: Str) {
  @csv += "{@lines.size},{place},,,,,,,{problem},{original}\n"
  @reported_lines.push("{@lines.size}")
}

fn Model.add_entry(edit self, entry: Entry, rows: [FactorRow]) {
  heading = "{if entry.has_slip { entry.slip.before_tank } else { "2027-02-28" }} {entry.tank}"
  place = if entry.has_slip { "," } else { "2027-02-28,{entry.tank}" }
  @lines.push(mark_if(entry.has_mark) + heading)
  if entry.has_slip {
    if not entry.slip.is_comment { @add_problem(place, "bad_heading", heading.trim()) }
  } else if entry.jottings.is_empty() {
    @add_problem(place, "no_readings", heading)
  }

  for jotting in entry.jottings {
    (wording, layout) = (jotting.wording, jotting.layout)
    if layout.line_above is some(line) { @lines.push(line) }
    found = rows.first_where(row => row.source == wording.source)
    (value, cells) = jotting.value_texts(found?.billionths else 0)
    unit = if wording.unit == "" { "" } else { "{layout.before_unit}{wording.unit}" }
    original = "{wording.label} {value}{unit}{layout.comment}"
    @lines.push("{layout.indent}{original}")
    match found {
      none => @add_problem(
        place,
        if wording.problem == "" { "no_factor" } else { wording.problem },
        original,
      )
      some(_) if entry.has_slip => @add_problem(place, "no_heading", original)
      some(row) => @csv += "{@lines.size},{place},{row.label},{jotting.shape.kind},{cells},{row.unit},,{original}\n"
    }
  }
}
