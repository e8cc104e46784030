// These tests run the real main on a simulated machine.
import csv
import server/scenarios { CommandResult, run_command, start_command, write_file }
import ./model { Model, Plan }

const sample_factors: Str = embed "../example/factors.csv"
const sample_diary: Str = embed "../example/diary.txt"
const sample_output: Str = embed "../example/diary.csv"
const header = "line,date,tank,test,kind,value,low,high,unit,problem,original\n"
const unclear = "unclear nitrate basis (write NO3 for the whole ion, or NO3-N for nitrogen)"

fn with_tool(scene: fn()) {
  files = [("factors.csv", sample_factors), ("diary.txt", sample_diary)]
  scenarios.run(main, autostart: false, files: files.map(x => (x.0, x.1.bytes)), scene)
}

fn refusal(message: Str) -> CommandResult {
  CommandResult { exit_code: 2, stderr: "tankcsv: {message}\n" }
}

test "the example is converted, and its unclear reading is reported" with scenarios {
  stderr = "tankcsv: diary.txt:12: {unclear}: nitrate 5 ppm  # the shop's kit\n"
  with_tool(() => {
    expect run_command("--factors factors.csv diary.txt")
      == CommandResult { exit_code: 1, stdout: sample_output, stderr }
  })
}

test "a clean diary on standard input exits with 0" with scenarios {
  with_tool(() => {
    expect run_command(each("-f factors.csv", "-f factors.csv -"), input: "2027-01-03 Reef\n pH 8")
      == CommandResult { stdout: "{header}2,2027-01-03,Reef,pH,exact,8,,,,,pH 8\n" }
  })
}

test "input that can't be used exits with 2, and writes no CSV" with scenarios {
  with_tool(() => {
    expect run_command("-f x diary.txt") == refusal("x: no such file or folder")
    expect run_command("-f factors.csv y") == refusal("y: no such file or folder")
    expect run_command("-f factors.csv", input: [0xb0])
      == refusal("standard input: the text isn't UTF-8")

    write_file("inverted.csv", sample_factors.replace("4.427", "0.2259"))
    expect run_command("-f inverted.csv diary.txt") == refusal(
      "inverted.csv:4: this factor would confuse NO3 with NO3-N: expected one from 4 to 5"
    )
  })
}

test "the table is required, and --help says so" with scenarios {
  with_tool(() => {
    expect run_command("diary.txt").exit_code == 2
    expect run_command("--help").stdout.contains("--factors TABLE")
  })
}

test "a reader that goes away ends the tool with 141" with scenarios {
  with_tool(() => {
    process = start_command("-f factors.csv diary.txt")
    process.close_output()
    expect process.wait_for_exit(1m) == 141
  })
}

test "the command matches the model" (plan: Plan) with scenarios {
  expected = Model(plan)
  scenarios.run(main, autostart: false, files: [("factors.csv", expected.factors.bytes)], () => {
    ran = run_command("-f factors.csv", input: expected.diary)
    expect csv.rows(ran.stdout, ',') == csv.rows(expected.csv, ',')

    // The CSV library may quote a row that doesn't need it. Every other byte has to match.
    expect ran.stdout.replace("\"", "") == expected.csv
    expect ran.stderr.lines().map(line => Text(line.split(':').list()[2]))
      == expected.reported_lines
    expect ran.exit_code == if expected.reported_lines.is_empty() { 0 } else { 1 }
  })
}

fn run_by_table(rows: Str, diary: Str) -> CommandResult {
  write_file("f.csv", "label,unit,multiply_by,to_label,to_unit\n{rows}\n")
  run_command("--factors f.csv", input: diary)
}

fn is_refusal(ran: CommandResult, start: Str) -> Bool {
  ran.exit_code == 2 and ran.stdout == "" and ran.stderr.starts_with("tankcsv: {start}")
}

test "nitrogen isn't turned into the ion by a factor that nothing checks" with scenarios {
  (rows, reading, line) = each(
    ("NO3,ppm,1,NO3,mg/L\nNO3-N,,1,NO3,mg/L", "NO3-N 10", 3),
    ("NO3-N,mg/dm3,1,NO3,mg/L", "NO3-N 10 mg/dm3", 2),
    ("NO3-N,ppm,1,NO3,", "NO3-N 10 ppm", 2),
    ("NO3-N,ppm,1,NO3,mg/dm3\nNO3-N,mg/L,1,NO3,mg/dm3", "NO3-N 10 ppm", 2),
  )
  with_tool(() => {
    expect is_refusal(run_by_table(rows, "2027-01-03 Reef\n  {reading}\n"), "f.csv:{line}: ")
  })
}

test "a row in unknown units may come before its companion" with scenarios {
  rows = "NO3-N,,4.427,NO3,mg/L\nNO3,gpg,17.1,NO3,mg/L\nNO3,,1,NO3,mg/L\ntemp,F,1,temp,°F"
  diary = "2027-01-03 Reef\n  NO3-N 10\n  NO3-N <0.5\n  NO3 1-2 gpg\n  temp 78F\n"
  output = """
    2,2027-01-03,Reef,NO3,exact,44.27,,,mg/L,,NO3-N 10
    3,2027-01-03,Reef,NO3,below,,,2.2135,mg/L,,NO3-N <0.5
    4,2027-01-03,Reef,NO3,range,,17.1,34.2,mg/L,,NO3 1-2 gpg
    5,2027-01-03,Reef,temp,exact,78,,,°F,,temp 78F
    """
  with_tool(() => {
    expect run_by_table(rows, diary) == CommandResult { stdout: "{header}{output}\n" }
  })
}

test "an indented line with a date is taken for a heading" with scenarios {
  lines = [
    "2027-01-03 Reef",
    "  NO3 5 ppm # kit opened 2026-12-01",
    "  fed the fish",
    "  NO3 6 ppm",
    "  Mon 2027-01-04 Pond",
    "  NO3 80 ppm",
    "  2027-01-05 Nano",
    "  NO3 10 ppm",
  ]
  output = """
    2,2027-01-03,Reef,NO3,exact,5,,,mg/L,,NO3 5 ppm # kit opened 2026-12-01
    3,2027-01-03,Reef,,,,,,,bad_reading,fed the fish
    4,2027-01-03,Reef,NO3,exact,6,,,mg/L,,NO3 6 ppm
    5,,,,,,,,,bad_heading,Mon 2027-01-04 Pond
    6,,,,,,,,,no_heading,NO3 80 ppm
    8,2027-01-05,Nano,NO3,exact,10,,,mg/L,,NO3 10 ppm
    """
  with_tool(() => {
    ran = run_by_table("NO3,ppm,1,NO3,mg/L", lines.join("\n"))
    expect (ran.exit_code, ran.stdout) == (1, "{header}{output}\n")
    expect ran.stderr.contains("input:6: this reading isn't under a valid date")
  })
}

test "a heading that's commented out ends the entry above" with scenarios {
  lines = [
    "2027-01-03 Reef",
    "  NO3 5 ppm",
    "# 2027-01-04 Pond",
    "  NO3 80 ppm",
    "2027-01-05 Nano",
    "##2027-01-06 Pond",
    "  NO3 40 ppm",
  ]
  output = """
    2,2027-01-03,Reef,NO3,exact,5,,,mg/L,,NO3 5 ppm
    4,,,,,,,,,no_heading,NO3 80 ppm
    5,2027-01-05,Nano,,,,,,,no_readings,2027-01-05 Nano
    7,,,,,,,,,no_heading,NO3 40 ppm
    """
  with_tool(() => {
    ran = run_by_table("NO3,ppm,1,NO3,mg/L", lines.join("\n"))
    expect (ran.exit_code, ran.stdout) == (1, "{header}{output}\n")
    expect ran.stderr.contains("input:4: this reading isn't under a valid date")
  })
}

test "other comments, and an entry that's wholly commented out, are ignored" with scenarios {
  lines = [
    "2027-01-03 Reef",
    "  # 2027-01-02 changed the filter",
    "# dosing since 2026-12-01",
    "  NO3 5 ppm",
    "# 2027-01-04 Pond",
    "#  NO3 80 ppm",
    "2027-01-05 Nano",
    "  NO3 10 ppm",
  ]
  output = """
    4,2027-01-03,Reef,NO3,exact,5,,,mg/L,,NO3 5 ppm
    8,2027-01-05,Nano,NO3,exact,10,,,mg/L,,NO3 10 ppm
    """
  with_tool(() => {
    expect run_by_table("NO3,ppm,1,NO3,mg/L", lines.join("\n"))
      == CommandResult { stdout: "{header}{output}\n" }
  })
}

test "Fahrenheit isn't converted to Celsius by a factor" with scenarios {
  with_tool(() => {
    rows = "temp,°C,1,temp,°C\ntemp,°F,0.5556,temp,°C"
    expect is_refusal(run_by_table(rows, "2027-01-03 Reef\n  temp 78 °F\n"), "f.csv:3: ")
  })
}

test "µeq/L and nM count moles" with scenarios {
  output = """
    2,2027-01-03,Reef,NO3,exact,10,,,µeq/L,,NO3-N 10 µeq/L
    3,2027-01-03,Reef,NO3,exact,142.78,,,µeq/L,,NO3-N 2 ppm
    """
  with_tool(() => {
    rows = "NO3-N,µeq/L,1,NO3,µeq/L\nNO3-N,ppm,71.39,NO3,µeq/L"
    expect run_by_table(rows, "2027-01-03 Reef\n  NO3-N 10 µeq/L\n  NO3-N 2 ppm\n")
      == CommandResult { stdout: "{header}{output}\n" }
    expect run_by_table("NO3-N,nM,1,NO3,nM", "2027-01-03 Reef\n  NO3-N 10 nM\n")
      == CommandResult { stdout: "{header}2,2027-01-03,Reef,NO3,exact,10,,,nM,,NO3-N 10 nM\n" }
  })
}
