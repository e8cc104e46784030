// The command on a diary with no kits: its headings, comments and readings.
import csv
import server/scenarios { CommandResult }
import ../main { with_tool }
import ../model { Model, Plan }
import ./helpers { expect_reports, header, reported_lines, run_diary, table_of }

test "a value is read just if it's written as FORMAT.md says" with scenarios {
  rows = """
    NO3,ppm,1,NO3,mg/L
    NO3-N,ppm,4.427,NO3,mg/L
    KH as CaCO3,ppm,0.056,KH,dKH
    """
  diary = """
    2027-01-03 Reef
      NO3 5 to 10 ppm
      NO₃-N: < .25ppm
      nitrate 1–2 ppm as N
      KH 80 ppm as CaCO3
      NO3 <0 ppm
      NO3 10-5 ppm
      NO3 0,5 ppm
      NO3 9000000001 ppm
      NO3<5 ppm
      NO3 ≤ 5 ppm
      NO3 160+ ppm
    """
  output = """
    2,2027-01-03,Reef,NO3,range,,5,10,mg/L,,NO3 5 to 10 ppm
    3,2027-01-03,Reef,NO3,below,,,1.10675,mg/L,,NO₃-N: < .25ppm
    4,2027-01-03,Reef,NO3,range,,4.427,8.854,mg/L,,nitrate 1–2 ppm as N
    5,2027-01-03,Reef,KH,exact,4.48,,,dKH,,KH 80 ppm as CaCO3
    6,2027-01-03,Reef,,,,,,,bad_reading,NO3 <0 ppm
    7,2027-01-03,Reef,,,,,,,bad_reading,NO3 10-5 ppm
    8,2027-01-03,Reef,,,,,,,bad_reading,"NO3 0,5 ppm"
    9,2027-01-03,Reef,,,,,,,bad_reading,NO3 9000000001 ppm
    10,2027-01-03,Reef,,,,,,,bad_reading,NO3<5 ppm
    11,2027-01-03,Reef,,,,,,,unclear_basis,NO3 ≤ 5 ppm
    12,2027-01-03,Reef,,,,,,,bad_reading,NO3 160+ ppm
    """
  with_tool(() => {
    ran = run_diary(diary, factors: table_of(rows))
    expect (ran.exit_code, ran.stdout) == (1, "{header}{output}\n")
    expect_reports(ran, [
      "6: a detection limit",
      "7: a range has to go",
      "8: expected a number",
      "9: expected a number",
      "10: expected a value",
      "11: unclear",
      "12: expected only a unit",
    ])
  })
}

test "all of a heading after its date is the tank's name, however lines end" with scenarios {
  lines = [
    "\u{feff}2028-02-29 Big,   \"blue\"\r\n",
    "  pH 7.20\r\n",
    "2027-02-29 Pond\r",
    "  nitrate 5 ppm\u{2028}",
    "  pH 7\n",
    "2027-01-03 Reef NO3 80 ppm\n",
    "  pH 8\n",
    "2027-01-04 '57 Chevy\n",
    "  pH 6\n",
  ]
  rows = [
    `2,2028-02-29,"Big, ""blue""",pH,exact,7.2,,,,,pH 7.20`,
    `3,,,,,,,,,bad_heading,2027-02-29 Pond`,
    `4,,,,,,,,,unclear_basis,nitrate 5 ppm`,
    `5,,,,,,,,,no_heading,pH 7`,
    `7,2027-01-03,Reef NO3 80 ppm,pH,exact,8,,,,,pH 8`,
    `"9","2027-01-04","''57 Chevy","pH","exact","6","","","","","pH 6"`,
  ]
  output = rows.join("\n")
  with_tool(() => {
    ran = run_diary(lines.join(""))
    expect (ran.exit_code, ran.stdout) == (1, "{header}{output}\n")
    expect_reports(ran, ["3: expected a date", "4: unclear", "5: this reading isn't under"])
  })
}

test "an indented line with a date is taken for a heading" with scenarios {
  lines = [
    "2027-01-03 Reef",
    "  NO3 5 ppm # kit opened 2026-12-01",
    "  fed the fish",
    "  NO3 6 ppm",
    "  Mon 2027-01-04 Pond",
    "  NO3 80 ppm",
    "  2027-01-05 Nano",
    "  NO3 10 ppm",
  ]
  output = """
    2,2027-01-03,Reef,NO3,exact,5,,,mg/L,,NO3 5 ppm # kit opened 2026-12-01
    3,2027-01-03,Reef,,,,,,,bad_reading,fed the fish
    4,2027-01-03,Reef,NO3,exact,6,,,mg/L,,NO3 6 ppm
    5,,,,,,,,,bad_heading,Mon 2027-01-04 Pond
    6,,,,,,,,,no_heading,NO3 80 ppm
    8,2027-01-05,Nano,NO3,exact,10,,,mg/L,,NO3 10 ppm
    """
  with_tool(() => {
    ran = run_diary(lines.join("\n"))
    expect (ran.exit_code, ran.stdout) == (1, "{header}{output}\n")
    expect ran.stderr.contains("input:6: this reading isn't under a valid date")
  })
}

test "a heading that's commented out ends the entry above" with scenarios {
  lines = [
    "2027-01-03 Reef",
    "  NO3 5 ppm",
    "# 2027-01-04 Pond",
    "  NO3 80 ppm",
    "2027-01-05 Nano",
    "##2027-01-06 Pond",
    "  NO3 40 ppm",
  ]
  output = """
    2,2027-01-03,Reef,NO3,exact,5,,,mg/L,,NO3 5 ppm
    4,,,,,,,,,no_heading,NO3 80 ppm
    5,2027-01-05,Nano,,,,,,,no_readings,2027-01-05 Nano
    7,,,,,,,,,no_heading,NO3 40 ppm
    """
  with_tool(() => {
    ran = run_diary(lines.join("\n"))
    expect (ran.exit_code, ran.stdout) == (1, "{header}{output}\n")
    expect ran.stderr.contains("input:4: this reading isn't under a valid date")
  })
}

test "other comments, and an entry that's wholly commented out, are ignored" with scenarios {
  lines = [
    "2027-01-03 Reef",
    "  # 2027-01-02 changed the filter",
    "# dosing since 2026-12-01",
    "  NO3 5 ppm",
    "# 2027-01-04 Pond",
    "#  NO3 80 ppm",
    "2027-01-05 Nano",
    "  NO3 10 ppm",
  ]
  output = """
    4,2027-01-03,Reef,NO3,exact,5,,,mg/L,,NO3 5 ppm
    8,2027-01-05,Nano,NO3,exact,10,,,mg/L,,NO3 10 ppm
    """
  with_tool(() => {
    expect run_diary(lines.join("\n")) == CommandResult { stdout: "{header}{output}\n" }
  })
}

test "the command matches the model" (plan: Plan) with scenarios {
  expected = Model(plan)
  with_tool(() => {
    ran = run_diary(expected.diary, factors: expected.factors)
    expect csv.rows(ran.stdout, ',') == csv.rows(expected.csv, ',')

    // The CSV library may quote a row that doesn't need it. Every other byte has to match.
    expect ran.stdout.replace("\"", "") == expected.csv
    expect reported_lines(ran) == expected.reported_lines
    expect ran.exit_code == if expected.reported_lines.is_empty() { 0 } else { 1 }
  })
}
