// What the tests in this folder share. They run the whole command, each file on one subject.
import server/scenarios { CommandResult, run_command, write_file }

pub const factor_columns = "label,unit,multiply_by,to_label,to_unit"
pub const kit_columns = "kit,label,unit,lowest,tank,since"

// The first line of the output, without and with --kits.
pub const header = "line,date,tank,test,kind,value,low,high,unit,problem,original\n"
pub const header_with_kit = "line,date,tank,test,kind,value,low,high,unit,problem,original,kit\n"

pub const unclear = "unclear nitrate basis (write NO3 for the whole ion, or NO3-N for nitrogen)"

const usual_factors = """
  label,unit,multiply_by,to_label,to_unit
  NO3,ppm,1,NO3,mg/L
  NO3,mg/L,1,NO3,mg/L
  NO3,ppb,0.001,NO3,mg/L
  NO3-N,mg/L,4.427,NO3,mg/L
  NO2,ppm,1,NO2,mg/L
  NO2-N,ppm,3.284,NO2,mg/L
  ammonia,ppm,1,ammonia,mg/L
  PO4,ppb,0.001,PO4,mg/L
  KH,ppm,0.056,KH,dKH
  pH,,1,pH,
  """

pub fn table_of(rows: Str) -> Text { "{factor_columns}\n{rows}\n" }

// Gives the diary on standard input, the table as f.csv and any kits as k.csv. Call it inside
// `with_tool`.
pub fn run_diary(
  diary: Str,
  kits: Str? = none,
  factors: Str = usual_factors,
  options: Str = "",
) -> CommandResult {
  write_file("f.csv", factors)
  var arguments = "--factors f.csv"
  if kits is some(text) {
    write_file("k.csv", text)
    arguments += " --kits k.csv"
  }

  run_command("{arguments} {options}".trim(), input: diary)
}

// These are all of the messages. Each is given as a line's number, and the start of its words.
pub fn expect_reports(ran: CommandResult, reports: [Str]) {
  expect ran.stderr.lines().size == reports.size
  for at, message in ran.stderr.lines() {
    expect message.starts_with("tankcsv: standard input:{reports[at]}")
  }
}

// The numbers of the lines that were reported.
pub fn reported_lines(ran: CommandResult) -> List<Text> {
  ran.stderr.lines().map(line => Text(line.split(':').list()[2]))
}

// What the command answers when it can't use its input.
pub fn refusal(message: Str) -> CommandResult {
  CommandResult { exit_code: 2, stderr: "tankcsv: {message}\n" }
}

// The same, given only the start of the message.
pub fn is_refusal(ran: CommandResult, start: Str) -> Bool {
  ran.exit_code == 2 and ran.stdout == "" and ran.stderr.starts_with("tankcsv: {start}")
}
