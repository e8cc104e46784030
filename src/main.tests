// These tests run the real main on a simulated machine.
import server/scenarios { CommandResult, run_command, start_command, write_file }

const sample_factors: Str = embed "../example/factors.csv"
const sample_diary: Str = embed "../example/diary.txt"
const sample_output: Str = embed "../example/diary.csv"
const header = "line,date,tank,test,kind,value,low,high,unit,problem,original\n"
const unclear = "unclear nitrate basis (write NO3 for the whole ion, or NO3-N for nitrogen)"

fn with_tool(scene: fn()) {
  files = [("factors.csv", sample_factors), ("diary.txt", sample_diary)]
  scenarios.run(main, autostart: false, files: files.map(x => (x.0, x.1.bytes)), scene)
}

fn refusal(message: Str) -> CommandResult {
  CommandResult { exit_code: 2, stderr: "tankcsv: {message}\n" }
}

test "the example is converted, and its unclear reading is reported" with scenarios {
  stderr = "tankcsv: diary.txt:12: {unclear}: nitrate 5 ppm  # the shop's kit\n"
  with_tool(() => {
    expect run_command("--factors factors.csv diary.txt")
      == CommandResult { exit_code: 1, stdout: sample_output, stderr }
  })
}

test "a clean diary on standard input exits with 0" with scenarios {
  with_tool(() => {
    expect run_command(each("-f factors.csv", "-f factors.csv -"), input: "2027-01-03 Reef\n pH 8")
      == CommandResult { stdout: "{header}2,2027-01-03,Reef,pH,exact,8,,,,,pH 8\n" }
  })
}

test "input that can't be used exits with 2, and writes no CSV" with scenarios {
  with_tool(() => {
    expect run_command("-f x diary.txt") == refusal("x: no such file or folder")
    expect run_command("-f factors.csv y") == refusal("y: no such file or folder")
    expect run_command("-f factors.csv", input: [0xb0])
      == refusal("standard input: the text isn't UTF-8")

    write_file("inverted.csv", sample_factors.replace("4.427", "0.2259"))
    expect run_command("-f inverted.csv diary.txt") == refusal(
      "inverted.csv:4: this factor would confuse NO3 with NO3-N: expected one from 4 to 5"
    )
  })
}

test "the table is required, and --help says so" with scenarios {
  with_tool(() => {
    expect run_command("diary.txt").exit_code == 2
    expect run_command("--help").stdout.contains("--factors TABLE")
  })
}

test "a reader that goes away ends the tool with 141" with scenarios {
  with_tool(() => {
    process = start_command("-f factors.csv diary.txt")
    process.close_output()
    expect process.wait_for_exit(1m) == 141
  })
}

// The rest compares the command with a model that never parses anything: it generates what a diary
// means, and writes both the diary and the CSV from that.

const model_factors = """
  label,unit,multiply_by,to_label,to_unit
  NO3,ppm,1,NO3,mg/L
  NO3-N,ppm,4.427,NO3,mg/L
  PO4,ppb,0.001,PO4,mg/L
  """

table Kit        | label: Str        | unit: Str    | thousandths: Int | column: Str | problem: Str {
  ion            | "NO3"             | "ppm"        | 1000             | "NO3"       | ""
  ion_in_words   | "Nitrate as NO3:" | "PPM"        | 1000             | "NO3"       | ""
  nitrogen       | "NO3-N"           | "ppm"        | 4427             | "NO3"       | ""
  nitrogen_after | "NO3"             | "ppm as N"   | 4427             | "NO3"       | ""
  phosphate      | "PO4"             | "ppb"        | 1                | "PO4"       | ""
  bare_nitrate   | "nitrate"         | "ppm"        | 0                | ""          | "unclear_basis"
  contradiction  | "NO3-N"           | "ppm as NO3" | 0                | ""          | "unclear_basis"
  other_unit     | "NO3"             | "mmol/L"     | 0                | ""          | "no_factor"
  stray_word     | "NO3"             | "ppm N"      | 0                | ""          | "bad_reading"
}

type Shape = exact | below | above | range
type Tank = reef | pond

// The numbers count hundredths.
data Jotting { kit: Kit, shape: Shape, low: u16, width: u8, has_comment_above: Bool }
data Entry { tank: Tank, has_real_date: Bool, jottings: List<Jotting> }

fn written(hundredths: Int) -> Text { "{hundredths / 100}.{(hundredths % 100).zero_pad(2)}" }

fn multiplied(hundredths: Int, kit: Kit) -> Text {
  product = hundredths * kit.thousandths
  var text = "{product / 100_000}.{(product % 100_000).zero_pad(5)}"
  while text.ends_with("0") { _ = text.pop() }
  text.trim_suffix(".")
}

// Returns the value as the diary has it, and as the columns kind, value, low and high should.
fn Jotting.value_texts(self) -> (Text, Text) {
  low = Int(@low)
  high = low + @width + 1
  match @shape {
    :exact => (written(low), "exact,{multiplied(low, @kit)},,")
    :below => ("<{written(high)}", "below,,,{multiplied(high, @kit)}")
    :above => (">{written(low)}", "above,,{multiplied(low, @kit)},")
    :range =>
      ("{written(low)}-{written(high)}", "range,,{multiplied(low, @kit)},{multiplied(high, @kit)}")
  }
}

type Model { lines: List<Text> = [], rows: Text = "", reported_lines: List<Text> = [] }

fn Model.add_problem(edit self, place: Str, problem: Str, original: Str) {
  @rows += "{@lines.size},{place},,,,,,,{problem},{original}\n"
  @reported_lines.push("{@lines.size}")
}

fn Model.add_entry(edit self, entry: Entry) {
  heading = "{if entry.has_real_date { "2027-02-28" } else { "2027-02-29" }} {entry.tank}"
  place = if entry.has_real_date { "2027-02-28,{entry.tank}" } else { "," }
  @lines.push(heading)
  if not entry.has_real_date {
    @add_problem(place, "bad_heading", heading)
  } else if entry.jottings.is_empty() {
    @add_problem(place, "no_readings", heading)
  }

  for jotting in entry.jottings {
    if jotting.has_comment_above { @lines.push("# NO3 5 ppm") }
    (value, cells) = jotting.value_texts()
    original = "{jotting.kit.label} {value} {jotting.kit.unit}"
    @lines.push("  {original}")
    if jotting.kit.problem != "" {
      @add_problem(place, jotting.kit.problem, original)
    } else if not entry.has_real_date {
      @add_problem(place, "no_heading", original)
    } else {
      @rows += "{@lines.size},{place},{jotting.kit.column},{cells},mg/L,,{original}\n"
    }
  }
}

test "the command matches the model" (entries: List<Entry>) with scenarios {
  var model = Model {}
  for entry in entries { model.add_entry(entry) }

  scenarios.run(main, autostart: false, files: [("factors.csv", model_factors.bytes)], () => {
    ran = run_command("-f factors.csv", input: model.lines.join("\n"))
    expect ran.stdout
      == "line,date,tank,test,kind,value,low,high,unit,problem,original\n{model.rows}"
    expect ran.stderr.lines().map(line => Text(line.split(':').list()[2])) == model.reported_lines
    expect ran.exit_code == if model.reported_lines.is_empty() { 0 } else { 1 }
  })
}
