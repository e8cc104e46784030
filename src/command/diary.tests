// The command on a diary with no kits: its headings, comments and readings.
import csv
import server/scenarios { CommandResult }
import ../main { with_tool }
import ../model { Model, Plan }
import ./helpers { header, reported_lines, run_diary }

test "an indented line with a date is taken for a heading" with scenarios {
  lines = [
    "2027-01-03 Reef",
    "  NO3 5 ppm # kit opened 2026-12-01",
    "  fed the fish",
    "  NO3 6 ppm",
    "  Mon 2027-01-04 Pond",
    "  NO3 80 ppm",
    "  2027-01-05 Nano",
    "  NO3 10 ppm",
  ]
  output = """
    2,2027-01-03,Reef,NO3,exact,5,,,mg/L,,NO3 5 ppm # kit opened 2026-12-01
    3,2027-01-03,Reef,,,,,,,bad_reading,fed the fish
    4,2027-01-03,Reef,NO3,exact,6,,,mg/L,,NO3 6 ppm
    5,,,,,,,,,bad_heading,Mon 2027-01-04 Pond
    6,,,,,,,,,no_heading,NO3 80 ppm
    8,2027-01-05,Nano,NO3,exact,10,,,mg/L,,NO3 10 ppm
    """
  with_tool(() => {
    ran = run_diary(lines.join("\n"))
    expect (ran.exit_code, ran.stdout) == (1, "{header}{output}\n")
    expect ran.stderr.contains("input:6: this reading isn't under a valid date")
  })
}

test "a heading that's commented out ends the entry above" with scenarios {
  lines = [
    "2027-01-03 Reef",
    "  NO3 5 ppm",
    "# 2027-01-04 Pond",
    "  NO3 80 ppm",
    "2027-01-05 Nano",
    "##2027-01-06 Pond",
    "  NO3 40 ppm",
  ]
  output = """
    2,2027-01-03,Reef,NO3,exact,5,,,mg/L,,NO3 5 ppm
    4,,,,,,,,,no_heading,NO3 80 ppm
    5,2027-01-05,Nano,,,,,,,no_readings,2027-01-05 Nano
    7,,,,,,,,,no_heading,NO3 40 ppm
    """
  with_tool(() => {
    ran = run_diary(lines.join("\n"))
    expect (ran.exit_code, ran.stdout) == (1, "{header}{output}\n")
    expect ran.stderr.contains("input:4: this reading isn't under a valid date")
  })
}

test "other comments, and an entry that's wholly commented out, are ignored" with scenarios {
  lines = [
    "2027-01-03 Reef",
    "  # 2027-01-02 changed the filter",
    "# dosing since 2026-12-01",
    "  NO3 5 ppm",
    "# 2027-01-04 Pond",
    "#  NO3 80 ppm",
    "2027-01-05 Nano",
    "  NO3 10 ppm",
  ]
  output = """
    4,2027-01-03,Reef,NO3,exact,5,,,mg/L,,NO3 5 ppm
    8,2027-01-05,Nano,NO3,exact,10,,,mg/L,,NO3 10 ppm
    """
  with_tool(() => {
    expect run_diary(lines.join("\n")) == CommandResult { stdout: "{header}{output}\n" }
  })
}

test "the command matches the model" (plan: Plan) with scenarios {
  expected = Model(plan)
  with_tool(() => {
    ran = run_diary(expected.diary, factors: expected.factors)
    expect csv.rows(ran.stdout, ',') == csv.rows(expected.csv, ',')

    // The CSV library may quote a row that doesn't need it. Every other byte has to match.
    expect ran.stdout.replace("\"", "") == expected.csv
    expect reported_lines(ran) == expected.reported_lines
    expect ran.exit_code == if expected.reported_lines.is_empty() { 0 } else { 1 }
  })
}
