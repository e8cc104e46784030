// These tests run the real main on a simulated machine.
import csv
import server/scenarios { CommandResult, run_command, start_command, write_file }
import ./command/helpers {
  expect_reports, factor_columns, header, header_with_kit, is_refusal, kit_columns, refusal,
  reported_lines, run_diary, table_of, unclear,
}
import ./kit_model { KitModel, KitPlan }
import ./model { Model, Plan }
import ./rounding_model { round_csv }

const sample_factors: Str = embed "../example/factors.csv"
const sample_diary: Str = embed "../example/diary.txt"
const sample_output: Str = embed "../example/diary.csv"

fn with_tool(scene: fn()) {
  files = [("factors.csv", sample_factors), ("diary.txt", sample_diary)]
  scenarios.run(main, autostart: false, files: files.map(x => (x.0, x.1.bytes)), scene)
}

test "the example is converted, and its unclear reading is reported" with scenarios {
  stderr = "tankcsv: diary.txt:12: {unclear}: nitrate 5 ppm  # the shop's kit\n"
  with_tool(() => {
    expect run_command("--factors factors.csv diary.txt")
      == CommandResult { exit_code: 1, stdout: sample_output, stderr }
  })
}

const sample_kits: Str = embed "../example/kits.csv"
const sample_kit_diary: Str = embed "../example/kit_diary.txt"
const sample_kit_output: Str = embed "../example/kit_diary.csv"

test "the example with kits is converted in full" with scenarios {
  with_tool(() => {
    write_file("kits.csv", sample_kits)
    write_file("kit_diary.txt", sample_kit_diary)
    expect run_command("--factors factors.csv --kits kits.csv kit_diary.txt")
      == CommandResult { stdout: sample_kit_output }
  })
}

const sample_rounded_output: Str = embed "../example/rounded.csv"

test "the example with kits is rounded to one decimal" with scenarios {
  with_tool(() => {
    write_file("kits.csv", sample_kits)
    write_file("kit_diary.txt", sample_kit_diary)
    expect run_command("--factors factors.csv --kits kits.csv --decimals 1 kit_diary.txt")
      == CommandResult { stdout: sample_rounded_output }
  })
}

test "a clean diary on standard input exits with 0" with scenarios {
  with_tool(() => {
    expect run_command(each("-f factors.csv", "-f factors.csv -"), input: "2027-01-03 Reef\n pH 8")
      == CommandResult { stdout: "{header}2,2027-01-03,Reef,pH,exact,8,,,,,pH 8\n" }
  })
}

test "input that can't be used exits with 2, and writes no CSV" with scenarios {
  with_tool(() => {
    expect run_command("-f x diary.txt") == refusal("x: no such file or folder")
    expect run_command("-f factors.csv y") == refusal("y: no such file or folder")
    expect run_command("-f factors.csv", input: [0xb0])
      == refusal("standard input: the text isn't UTF-8")

    write_file("inverted.csv", sample_factors.replace("4.427", "0.2259"))
    expect run_command("-f inverted.csv diary.txt") == refusal(
      "inverted.csv:4: this factor would confuse NO3 with NO3-N: expected one from 4 to 5"
    )
  })
}

test "the table is required, and --help says so" with scenarios {
  with_tool(() => {
    expect run_command("diary.txt").exit_code == 2
    expect run_command("--help").stdout.contains("--factors TABLE")
  })
}

test "a reader that goes away ends the tool with 141" with scenarios {
  with_tool(() => {
    process = start_command("-f factors.csv diary.txt")
    process.close_output()
    expect process.wait_for_exit(1m) == 141
  })
}

test "the command matches the model" (plan: Plan) with scenarios {
  expected = Model(plan)
  with_tool(() => {
    ran = run_diary(expected.diary, factors: expected.factors)
    expect csv.rows(ran.stdout, ',') == csv.rows(expected.csv, ',')

    // The CSV library may quote a row that doesn't need it. Every other byte has to match.
    expect ran.stdout.replace("\"", "") == expected.csv
    expect reported_lines(ran) == expected.reported_lines
    expect ran.exit_code == if expected.reported_lines.is_empty() { 0 } else { 1 }
  })
}

test "nitrogen isn't turned into the ion by a factor that nothing checks" with scenarios {
  (rows, reading, line) = each(
    ("NO3,ppm,1,NO3,mg/L\nNO3-N,,1,NO3,mg/L", "NO3-N 10", 3),
    ("NO3-N,mg/dm3,1,NO3,mg/L", "NO3-N 10 mg/dm3", 2),
    ("NO3-N,ppm,1,NO3,", "NO3-N 10 ppm", 2),
    ("NO3-N,ppm,1,NO3,mg/dm3\nNO3-N,mg/L,1,NO3,mg/dm3", "NO3-N 10 ppm", 2),
  )
  with_tool(() => {
    ran = run_diary("2027-01-03 Reef\n  {reading}\n", factors: table_of(rows))
    expect is_refusal(ran, "f.csv:{line}: ")
  })
}

test "a row in unknown units may come before its companion" with scenarios {
  rows = "NO3-N,,4.427,NO3,mg/L\nNO3,gpg,17.1,NO3,mg/L\nNO3,,1,NO3,mg/L\ntemp,F,1,temp,°F"
  diary = "2027-01-03 Reef\n  NO3-N 10\n  NO3-N <0.5\n  NO3 1-2 gpg\n  temp 78F\n"
  output = """
    2,2027-01-03,Reef,NO3,exact,44.27,,,mg/L,,NO3-N 10
    3,2027-01-03,Reef,NO3,below,,,2.2135,mg/L,,NO3-N <0.5
    4,2027-01-03,Reef,NO3,range,,17.1,34.2,mg/L,,NO3 1-2 gpg
    5,2027-01-03,Reef,temp,exact,78,,,°F,,temp 78F
    """
  with_tool(() => {
    expect run_diary(diary, factors: table_of(rows))
      == CommandResult { stdout: "{header}{output}\n" }
  })
}

test "an indented line with a date is taken for a heading" with scenarios {
  lines = [
    "2027-01-03 Reef",
    "  NO3 5 ppm # kit opened 2026-12-01",
    "  fed the fish",
    "  NO3 6 ppm",
    "  Mon 2027-01-04 Pond",
    "  NO3 80 ppm",
    "  2027-01-05 Nano",
    "  NO3 10 ppm",
  ]
  output = """
    2,2027-01-03,Reef,NO3,exact,5,,,mg/L,,NO3 5 ppm # kit opened 2026-12-01
    3,2027-01-03,Reef,,,,,,,bad_reading,fed the fish
    4,2027-01-03,Reef,NO3,exact,6,,,mg/L,,NO3 6 ppm
    5,,,,,,,,,bad_heading,Mon 2027-01-04 Pond
    6,,,,,,,,,no_heading,NO3 80 ppm
    8,2027-01-05,Nano,NO3,exact,10,,,mg/L,,NO3 10 ppm
    """
  with_tool(() => {
    ran = run_diary(lines.join("\n"))
    expect (ran.exit_code, ran.stdout) == (1, "{header}{output}\n")
    expect ran.stderr.contains("input:6: this reading isn't under a valid date")
  })
}

test "a heading that's commented out ends the entry above" with scenarios {
  lines = [
    "2027-01-03 Reef",
    "  NO3 5 ppm",
    "# 2027-01-04 Pond",
    "  NO3 80 ppm",
    "2027-01-05 Nano",
    "##2027-01-06 Pond",
    "  NO3 40 ppm",
  ]
  output = """
    2,2027-01-03,Reef,NO3,exact,5,,,mg/L,,NO3 5 ppm
    4,,,,,,,,,no_heading,NO3 80 ppm
    5,2027-01-05,Nano,,,,,,,no_readings,2027-01-05 Nano
    7,,,,,,,,,no_heading,NO3 40 ppm
    """
  with_tool(() => {
    ran = run_diary(lines.join("\n"))
    expect (ran.exit_code, ran.stdout) == (1, "{header}{output}\n")
    expect ran.stderr.contains("input:4: this reading isn't under a valid date")
  })
}

test "other comments, and an entry that's wholly commented out, are ignored" with scenarios {
  lines = [
    "2027-01-03 Reef",
    "  # 2027-01-02 changed the filter",
    "# dosing since 2026-12-01",
    "  NO3 5 ppm",
    "# 2027-01-04 Pond",
    "#  NO3 80 ppm",
    "2027-01-05 Nano",
    "  NO3 10 ppm",
  ]
  output = """
    4,2027-01-03,Reef,NO3,exact,5,,,mg/L,,NO3 5 ppm
    8,2027-01-05,Nano,NO3,exact,10,,,mg/L,,NO3 10 ppm
    """
  with_tool(() => {
    expect run_diary(lines.join("\n")) == CommandResult { stdout: "{header}{output}\n" }
  })
}

test "Fahrenheit isn't converted to Celsius by a factor" with scenarios {
  with_tool(() => {
    rows = "temp,°C,1,temp,°C\ntemp,°F,0.5556,temp,°C"
    ran = run_diary("2027-01-03 Reef\n  temp 78 °F\n", factors: table_of(rows))
    expect is_refusal(ran, "f.csv:3: ")
  })
}

test "µeq/L and nM count moles" with scenarios {
  output = """
    2,2027-01-03,Reef,NO3,exact,10,,,µeq/L,,NO3-N 10 µeq/L
    3,2027-01-03,Reef,NO3,exact,142.78,,,µeq/L,,NO3-N 2 ppm
    """
  with_tool(() => {
    rows = "NO3-N,µeq/L,1,NO3,µeq/L\nNO3-N,ppm,71.39,NO3,µeq/L"
    expect run_diary("2027-01-03 Reef\n  NO3-N 10 µeq/L\n  NO3-N 2 ppm\n", factors: table_of(rows))
      == CommandResult { stdout: "{header}{output}\n" }
    expect run_diary("2027-01-03 Reef\n  NO3-N 10 nM\n", factors: table_of("NO3-N,nM,1,NO3,nM"))
      == CommandResult { stdout: "{header}2,2027-01-03,Reef,NO3,exact,10,,,nM,,NO3-N 10 nM\n" }
  })
}

test "a reading uses the kit that was in use on its date" with scenarios {
  kits = """
    kit,label,unit,lowest,tank,since
    Hach,NO3-N,mg/L,0.5,,2027-01-01
    API,NO3,ppm,5,,2026-01-01
    API,ammonia,ppm,0.25,,2026-01-01
    """
  diary = """
    2027-01-01 Reef
      nitrate 10
      ammonia 0
      pH 8.1
    2026-12-31 Reef
      Nitrates: 10-20 ppm
      ammonia ND
    2025-12-31 Reef
      nitrate 10 ppm
      ammonia 0 ppm
    """
  output = """
    2,2027-01-01,Reef,NO3,exact,44.27,,,mg/L,,nitrate 10,Hach
    3,2027-01-01,Reef,ammonia,below,,,0.25,mg/L,,ammonia 0,API
    4,2027-01-01,Reef,pH,exact,8.1,,,,,pH 8.1,
    6,2026-12-31,Reef,NO3,range,,10,20,mg/L,,Nitrates: 10-20 ppm,API
    7,2026-12-31,Reef,ammonia,below,,,0.25,mg/L,,ammonia ND,API
    9,2025-12-31,Reef,,,,,,,unclear_basis,nitrate 10 ppm,
    10,2025-12-31,Reef,,,,,,,unknown_kit,ammonia 0 ppm,
    """
  with_tool(() => {
    ran = run_diary(diary, kits)
    expect (ran.exit_code, ran.stdout) == (1, "{header_with_kit}{output}\n")
    expect_reports(ran, ["9: unclear nitrate basis (write", "10: no kit covers this zero"])
  })
}

test "a kit's limit turns ND and smaller numbers into bounds" with scenarios {
  kits = """
    kit,label,unit,lowest,tank,since
    Hach,NO3-N,mg/L,0.5,,2027-01-01
    shop,NO3,ppm,,,
    """
  diary = """
    2027-01-03 Reef
      nitrate 0.499
      nitrate 0.5
      nitrate nd mg/L as N
      nitrate <0.2
      nitrate 0-0.4
      nitrate >10
      nitrate 0 [shop]
      nitrate ND [shop]
      ammonia ND ppm
    """
  output = """
    2,2027-01-03,Reef,NO3,below,,,2.2135,mg/L,,nitrate 0.499,Hach
    3,2027-01-03,Reef,NO3,exact,2.2135,,,mg/L,,nitrate 0.5,Hach
    4,2027-01-03,Reef,NO3,below,,,2.2135,mg/L,,nitrate nd mg/L as N,Hach
    5,2027-01-03,Reef,NO3,below,,,0.8854,mg/L,,nitrate <0.2,Hach
    6,2027-01-03,Reef,NO3,range,,0,1.7708,mg/L,,nitrate 0-0.4,Hach
    7,2027-01-03,Reef,NO3,above,,44.27,,mg/L,,nitrate >10,Hach
    8,2027-01-03,Reef,NO3,exact,0,,,mg/L,,nitrate 0 [shop],shop
    9,2027-01-03,Reef,,,,,,,bad_reading,nitrate ND [shop],
    10,2027-01-03,Reef,,,,,,,bad_reading,ammonia ND ppm,
    """
  with_tool(() => {
    ran = run_diary(diary, kits)
    expect (ran.exit_code, ran.stdout) == (1, "{header_with_kit}{output}\n")
    expect_reports(ran, ["9: ND needs a detection limit", "10: expected a value"])
  })
}

test "a reading uses its tank's kit, or the one that it names" with scenarios {
  kits = """
    kit,label,unit,lowest,tank,since,note
    API,NO3,ppm,5,Living room,2026-01-01,
    API,NO3,ppm,5,Reef,2026-01-01,
    Hach,NO3-N,mg/L,0.5,Reef,2027-01-01,a present
    """
  diary = """
    2027-01-03 living  ROOM
      nitrate 10
      nitrate 10 [hach] # to compare
    2027-01-03 Reef
      nitrate 10 # [API]
      nitrate 2 [API]
      nitrate 10 [Salifert]
      ammonia 1 ppm [API]
    2027-01-03 Pond
      nitrate 10 ppm
      NO3 2 ppm
    """
  output = """
    2,2027-01-03,living ROOM,NO3,exact,10,,,mg/L,,nitrate 10,API
    3,2027-01-03,living ROOM,NO3,exact,44.27,,,mg/L,,nitrate 10 [hach] # to compare,Hach
    5,2027-01-03,Reef,NO3,exact,44.27,,,mg/L,,nitrate 10 # [API],Hach
    6,2027-01-03,Reef,NO3,below,,,5,mg/L,,nitrate 2 [API],API
    7,2027-01-03,Reef,,,,,,,unknown_kit,nitrate 10 [Salifert],
    8,2027-01-03,Reef,,,,,,,unknown_kit,ammonia 1 ppm [API],
    10,2027-01-03,Pond,,,,,,,unclear_basis,nitrate 10 ppm,
    11,2027-01-03,Pond,NO3,exact,2,,,mg/L,,NO3 2 ppm,
    """
  with_tool(() => {
    ran = run_diary(diary, kits)
    expect (ran.exit_code, ran.stdout) == (1, "{header_with_kit}{output}\n")
    expect_reports(ran, ["7: no kit of this name", "8: no kit of this name", "10: unclear"])
  })
}

test "a reading that doesn't fit its kit is reported" with scenarios {
  kits = """
    kit,label,unit,lowest,tank,since
    API,NO3,ppm,5,,2026-01-01
    Hach,NO3-N,mg/L,0.5,,
    """
  diary = """
    2027-01-03 Reef
      NO3-N 10 mg/L
      nitrate 10 mg-N/L
      NO3 10 mg/L [Hach]
      NO3 (N) 10 mg/L [Hach]
      NO3-N 10 [Hach]
      NO3 3 mg/L
      nitrate 9000 ppb
      nitrate 1 gpg
    # 2027-01-04 Pond
      nitrate 10 [API]
    """
  output = """
    2,2027-01-03,Reef,,,,,,,unclear_basis,NO3-N 10 mg/L,
    3,2027-01-03,Reef,,,,,,,unclear_basis,nitrate 10 mg-N/L,
    4,2027-01-03,Reef,,,,,,,unclear_basis,NO3 10 mg/L [Hach],
    5,2027-01-03,Reef,,,,,,,unclear_basis,NO3 (N) 10 mg/L [Hach],
    6,2027-01-03,Reef,NO3,exact,44.27,,,mg/L,,NO3-N 10 [Hach],Hach
    7,2027-01-03,Reef,NO3,below,,,5,mg/L,,NO3 3 mg/L,API
    8,2027-01-03,Reef,,,,,,,wrong_unit,nitrate 9000 ppb,
    9,2027-01-03,Reef,,,,,,,no_factor,nitrate 1 gpg,
    11,,,,,,,,,no_heading,nitrate 10 [API],
    """
  with_tool(() => {
    ran = run_diary(diary, kits)
    expect (ran.exit_code, ran.stdout) == (1, "{header_with_kit}{output}\n")
    expect_reports(ran, [
      "2: unclear nitrate basis (this reading's kit",
      "3: unclear",
      "4: unclear",
      "5: unclear nitrate basis (write",
      "8: this unit has another factor",
      "9: the table has no factor",
      "11: this reading isn't under",
    ])
  })
}

test "kits that can't be used are refused with their file and line" with scenarios {
  (rows, line) = each(
    (
      "API,NO3,ppm,5,,2026-01-01\nAPI,ammonia,ppm,0.25,Reef,2026-01-01\nHach,NO3-N,mg/L,0.5,Reef,2027-01-01",
      4,
    ),
    ("API,NO3,ppm,5,Reef,2027-01-01\nHach,NO3-N,mg/L,0.5,reef,2027-01-01", 3),
    ("API,nitrate,ppm,5,,2026-01-01", 2),
  )
  with_tool(() => {
    ran = run_diary("2027-01-03 Reef\n  nitrate 10\n", kits: "{kit_columns}\n{rows}\n")
    expect is_refusal(ran, "k.csv:{line}: ")
    expect run_command("-f factors.csv --kits x diary.txt") == refusal("x: no such file or folder")
  })
}

test "without --kits, a reading can't name a kit or say ND" with scenarios {
  diary = """
    2027-01-03 Reef
      nitrate 10 ppm
      NO3 10 ppm [API]
      NO3 ND ppm
      ammonia 0 ppm
    """
  output = """
    2,2027-01-03,Reef,,,,,,,unclear_basis,nitrate 10 ppm
    3,2027-01-03,Reef,,,,,,,bad_reading,NO3 10 ppm [API]
    4,2027-01-03,Reef,,,,,,,bad_reading,NO3 ND ppm
    5,2027-01-03,Reef,ammonia,exact,0,,,mg/L,,ammonia 0 ppm
    """
  with_tool(() => {
    ran = run_diary(diary)
    expect (ran.exit_code, ran.stdout) == (1, "{header}{output}\n")
    expect ran.stderr.contains("input:3: expected only a unit")
  })
}

test "a file with no kits in it still adds the column" with scenarios {
  output = "2,2027-01-03,Reef,pH,exact,8,,,,,pH 8,\n3,2027-01-03,Reef,,,,,,,unknown_kit,pH 8 [API],"
  with_tool(() => {
    ran = run_diary("2027-01-03 Reef\n pH 8\n pH 8 [API]", kits: kit_columns)
    expect (ran.exit_code, ran.stdout) == (1, "{header_with_kit}{output}\n")
    expect_reports(ran, ["3: no kit"])
  })
}

test "a date ends an entry even in a kit's name" with scenarios {
  kits = "{kit_columns}\nlot-2026-12-01,pH,,,,2026-12-01"
  diary = "2027-01-03 Reef\n pH 8\n pH 7 [lot-2026-12-01]\n pH 6"
  output = """
    2,2027-01-03,Reef,pH,exact,8,,,,,pH 8,lot-2026-12-01
    3,,,,,,,,,bad_heading,pH 7 [lot-2026-12-01],
    4,,,,,,,,,no_heading,pH 6,
    """
  with_tool(() => {
    ran = run_diary(diary, kits)
    expect (ran.exit_code, ran.stdout) == (1, "{header_with_kit}{output}\n")
    expect_reports(ran, ["3: expected a date", "4: this reading"])
  })
}

test "the command matches the model of kits" (plan: KitPlan) with scenarios {
  expected = KitModel(plan)
  with_tool(() => {
    ran = run_diary(expected.diary, expected.kits, expected.factors)
    expect ran.stdout.replace("\"", "") == expected.csv
    expect reported_lines(ran) == expected.reported_lines
    expect ran.exit_code == if expected.reported_lines.is_empty() { 0 } else { 1 }

    for (row, line) in expected.faulty_rows {
      kits = "{expected.kits.lines()[..line - 1].join("\n")}\n{row}"
      expect is_refusal(run_diary("", kits, expected.factors), "k.csv:{line}: ")
    }
  })
}

test "a rounded number has no zeros at the end of its decimals" with scenarios {
  diary = """
    2027-01-03 Reef
      NO3-N 2.5 mg/L
      NO3-N 3.66 mg/L
      NO3 10 ppm
      KH 143 ppm
      pH 7.2
    """
  output = """
    2,2027-01-03,Reef,NO3,exact,11.07,,,mg/L,,NO3-N 2.5 mg/L
    3,2027-01-03,Reef,NO3,exact,16.2,,,mg/L,,NO3-N 3.66 mg/L
    4,2027-01-03,Reef,NO3,exact,10,,,mg/L,,NO3 10 ppm
    5,2027-01-03,Reef,KH,exact,8.01,,,dKH,,KH 143 ppm
    6,2027-01-03,Reef,pH,exact,7.2,,,,,pH 7.2
    """
  with_tool(() => {
    expect run_diary(diary, options: "--decimals 2")
      == CommandResult { stdout: "{header}{output}\n" }
  })
}

test "a number is rounded once, after it's converted, and a half goes up" with scenarios {
  diary = """
    2027-01-03 Reef
      pH 7.25
      pH 7.35
      pH 7.249999999
      NO3 9.95 ppm
      NO3-N 0.14 mg/L
    """
  output = """
    2,2027-01-03,Reef,pH,exact,7.3,,,,,pH 7.25
    3,2027-01-03,Reef,pH,exact,7.4,,,,,pH 7.35
    4,2027-01-03,Reef,pH,exact,7.2,,,,,pH 7.249999999
    5,2027-01-03,Reef,NO3,exact,10,,,mg/L,,NO3 9.95 ppm
    6,2027-01-03,Reef,NO3,exact,0.6,,,mg/L,,NO3-N 0.14 mg/L
    """
  with_tool(() => {
    expect run_diary(diary, options: "--decimals 1")
      == CommandResult { stdout: "{header}{output}\n" }
  })
}

test "bounds and ranges are rounded too" with scenarios {
  diary = """
    2027-01-03 Reef
      NO3 100 ppm
      NO3 2.5 ppm
      NO3-N 1-2 mg/L
      NO3-N <2 mg/L
      NO3-N >10 mg/L
    """
  output = """
    2,2027-01-03,Reef,NO3,exact,100,,,mg/L,,NO3 100 ppm
    3,2027-01-03,Reef,NO3,exact,3,,,mg/L,,NO3 2.5 ppm
    4,2027-01-03,Reef,NO3,range,,4,9,mg/L,,NO3-N 1-2 mg/L
    5,2027-01-03,Reef,NO3,below,,,9,mg/L,,NO3-N <2 mg/L
    6,2027-01-03,Reef,NO3,above,,44,,mg/L,,NO3-N >10 mg/L
    """
  with_tool(() => {
    expect run_diary(diary, options: "--decimals 0")
      == CommandResult { stdout: "{header}{output}\n" }
  })
}

test "a reading is compared with its kit's limit before it's rounded" with scenarios {
  diary = """
    2027-01-03 Reef
      nitrate 2.5
      nitrate 0.4
      nitrate 0.399
      nitrate 12.54 [shop]
      nitrate 10.25 as N
    """
  output = """
    2,2027-01-03,Reef,NO3,exact,11.1,,,mg/L,,nitrate 2.5,Hach
    3,2027-01-03,Reef,NO3,exact,1.8,,,mg/L,,nitrate 0.4,Hach
    4,2027-01-03,Reef,NO3,below,,,1.8,mg/L,,nitrate 0.399,Hach
    5,2027-01-03,Reef,NO3,exact,12.5,,,mg/L,,nitrate 12.54 [shop],shop
    6,2027-01-03,Reef,,,,,,,bad_reading,nitrate 10.25 as N,
    """
  kits = "{kit_columns}\nHach,NO3-N,mg/L,0.4,,2027-01-01\nshop,NO3,ppm,,,\n"
  with_tool(() => {
    ran = run_diary(diary, kits, options: "--decimals 1")
    expect (ran.exit_code, ran.stdout) == (1, "{header_with_kit}{output}\n")
    expect ran.stderr.contains("input:6: expected only a unit")
  })
}

test "a large number is rounded exactly to 9 decimals" with scenarios {
  diary = """
    2027-01-03 Reef
      NO3-N 0.123456789 mg/L
      NO3-N 8999999999.999999999 mg/L
      nitrate 5.25 ppm
    """
  output = """
    2,2027-01-03,Reef,NO3,exact,0.546543205,,,mg/L,,NO3-N 0.123456789 mg/L
    3,2027-01-03,Reef,NO3,exact,39842999999.999999996,,,mg/L,,NO3-N 8999999999.999999999 mg/L
    4,2027-01-03,Reef,,,,,,,unclear_basis,nitrate 5.25 ppm
    """
  with_tool(() => {
    stderr = "tankcsv: standard input:4: {unclear}: nitrate 5.25 ppm\n"
    expect run_diary(diary, options: "--decimals 9")
      == CommandResult { exit_code: 1, stdout: "{header}{output}\n", stderr }
  })
}

test "without --decimals, nothing is rounded" with scenarios {
  diary = """
    2027-01-03 Reef
      NO3-N 2.5 mg/L
      NO3-N 0.123456789 mg/L
    """
  output = """
    2,2027-01-03,Reef,NO3,exact,11.0675,,,mg/L,,NO3-N 2.5 mg/L
    3,2027-01-03,Reef,NO3,exact,0.546543204903,,,mg/L,,NO3-N 0.123456789 mg/L
    """
  with_tool(() => {
    expect run_diary(diary) == CommandResult { stdout: "{header}{output}\n" }
  })
}

test "rounding never takes an upper bound to zero, or closes a range" with scenarios {
  diary = """
    2027-01-03 Reef
      nitrate ND
      nitrate 0
      KH <5 ppm
      pH 7.2-7.4
      nitrate 0.1
    """
  output = """
    2,2027-01-03,Reef,NO3,below,,,0.4427,mg/L,,nitrate ND,Hach
    3,2027-01-03,Reef,NO3,below,,,0.4427,mg/L,,nitrate 0,Hach
    4,2027-01-03,Reef,KH,below,,,0.28,dKH,,KH <5 ppm,
    5,2027-01-03,Reef,pH,range,,7,8,,,pH 7.2-7.4,
    6,2027-01-03,Reef,NO3,exact,0.4427,,,mg/L,,nitrate 0.1,Hach
    """
  kits = "{kit_columns}\nHach,NO3-N,mg/L,0.1,,2027-01-01\n"
  with_tool(() => {
    expect run_diary(diary, kits, options: "--decimals 0")
      == CommandResult { stdout: "{header_with_kit}{output}\n" }
  })
}

test "--decimals takes only a whole number from 0 to 9" with scenarios {
  count = each("10", "1.5", "-1", "two", "1e0", "0x1", "99999999999999999999", "")
  with_tool(() => {
    ran = run_diary("2027-01-03 Reef\n  NO3 10 ppm\n", options: "--decimals{each(" ", "=")}{count}")
    expect (ran.exit_code, ran.stdout) == (2, "")
    expect ran.stderr.lines()[0].contains("--decimals")
  })
}

fn expect_only_rounding(diary: Str, kits: Str?, factors: Str, decimals: Decimals, plain_csv: Str) {
  plain = run_diary(diary, kits, factors)
  rounded = run_diary(diary, kits, factors, options: "--decimals {decimals}")
  expect rounded.stdout.replace("\"", "") == round_csv(plain_csv, decimals)
  expect (rounded.exit_code, rounded.stderr) == (plain.exit_code, plain.stderr)
}

test "rounding matches its model" (plan: Plan, decimals: Decimals) with scenarios {
  model = Model(plan)
  with_tool(() => expect_only_rounding(model.diary, none, model.factors, decimals, model.csv))
}

test "rounding matches its model with kits" (plan: KitPlan, decimals: Decimals) with scenarios {
  model = KitModel(plan)
  with_tool(() => expect_only_rounding(model.diary, model.kits, model.factors, decimals, model.csv))
}

test "rounding hides no ammonia, and moves no bound inward" with scenarios {
  diary = """
    2027-01-03 Reef
      ammonia 0.25 ppm
      ammonia 0
      ammonia 0.25-1
      ammonia >0.4
      ammonia 0.999
      ammonia 1.5
      NO3-N <0.5 mg/L
      NO3 >2.5 ppm
      pH 7.8-9.2
      NO3 0-5 ppm
      PO4 0 ppb
    """
  output = """
    2,2027-01-03,Reef,ammonia,exact,0.25,,,mg/L,,ammonia 0.25 ppm,API
    3,2027-01-03,Reef,ammonia,below,,,0.25,mg/L,,ammonia 0,API
    4,2027-01-03,Reef,ammonia,range,,0.25,1,mg/L,,ammonia 0.25-1,API
    5,2027-01-03,Reef,ammonia,above,,0.4,,mg/L,,ammonia >0.4,API
    6,2027-01-03,Reef,ammonia,exact,0.999,,,mg/L,,ammonia 0.999,API
    7,2027-01-03,Reef,ammonia,exact,2,,,mg/L,,ammonia 1.5,API
    8,2027-01-03,Reef,NO3,below,,,3,mg/L,,NO3-N <0.5 mg/L,
    9,2027-01-03,Reef,NO3,above,,2,,mg/L,,NO3 >2.5 ppm,
    10,2027-01-03,Reef,pH,range,,7,10,,,pH 7.8-9.2,
    11,2027-01-03,Reef,NO3,range,,0,5,mg/L,,NO3 0-5 ppm,
    12,2027-01-03,Reef,PO4,exact,0,,,mg/L,,PO4 0 ppb,
    """
  kits = "{kit_columns}\nAPI,ammonia,ppm,0.25,,2026-01-01\n"
  with_tool(() => {
    expect run_diary(diary, kits, options: "--decimals 0")
      == CommandResult { stdout: "{header_with_kit}{output}\n" }
  })
}

test "a number under one step is left unrounded, in any column" with scenarios {
  diary = """
    2027-01-03 Reef
      PO4 30 ppb
      PO4 149 ppb
      PO4 <20 ppb
      PO4 <100 ppb
      PO4 <101 ppb
      PO4 60-120 ppb
      ammonia 0.25-0.5 ppm
      NO3-N 0.05 mg/L
      NO3-N 0.01 mg/L
    """
  output = """
    2,2027-01-03,Reef,PO4,exact,0.03,,,mg/L,,PO4 30 ppb
    3,2027-01-03,Reef,PO4,exact,0.1,,,mg/L,,PO4 149 ppb
    4,2027-01-03,Reef,PO4,below,,,0.02,mg/L,,PO4 <20 ppb
    5,2027-01-03,Reef,PO4,below,,,0.1,mg/L,,PO4 <100 ppb
    6,2027-01-03,Reef,PO4,below,,,0.2,mg/L,,PO4 <101 ppb
    7,2027-01-03,Reef,PO4,range,,0.06,0.2,mg/L,,PO4 60-120 ppb
    8,2027-01-03,Reef,ammonia,range,,0.2,0.5,mg/L,,ammonia 0.25-0.5 ppm
    9,2027-01-03,Reef,NO3,exact,0.2,,,mg/L,,NO3-N 0.05 mg/L
    10,2027-01-03,Reef,NO3,exact,0.04427,,,mg/L,,NO3-N 0.01 mg/L
    """
  with_tool(() => {
    expect run_diary(diary, options: "--decimals 1")
      == CommandResult { stdout: "{header}{output}\n" }
  })
}

test "a zero that no kit covers is reported, if its test has a limit" with scenarios {
  kits = """
    kit,label,unit,lowest,tank,since
    Hach,NO3-N,mg/L,0.5,Reef,2026-01-01
    API,NO2,ppm,0.25,,2026-01-01
    API,ammonia,ppm,0.25,,
    shop,NO3,ppm,,,
    shop,PO4,ppb,,,
    """
  diary = """
    2027-01-03 Reef
      NO3-N 0 mg/L
      NO2-N 0.0 ppm
      ammonia 0 ppm
      nitrate 0 [shop]
      PO4 0 ppb
    2027-01-03 Reef # water change
      NO3-N 0 mg/L
      NO3-N 0.2 mg/L
      NO3 0-5 ppm
      nitrate 0 ppm
    # 2027-01-04 Pond
      ammonia 0 ppm
    """
  output = """
    2,2027-01-03,Reef,NO3,below,,,2.2135,mg/L,,NO3-N 0 mg/L,Hach
    3,2027-01-03,Reef,,,,,,,unknown_kit,NO2-N 0.0 ppm,
    4,2027-01-03,Reef,,,,,,,unknown_kit,ammonia 0 ppm,
    5,2027-01-03,Reef,NO3,exact,0,,,mg/L,,nitrate 0 [shop],shop
    6,2027-01-03,Reef,PO4,exact,0,,,mg/L,,PO4 0 ppb,
    8,2027-01-03,Reef # water change,,,,,,,unknown_kit,NO3-N 0 mg/L,
    9,2027-01-03,Reef # water change,NO3,exact,0.8854,,,mg/L,,NO3-N 0.2 mg/L,
    10,2027-01-03,Reef # water change,NO3,range,,0,5,mg/L,,NO3 0-5 ppm,
    11,2027-01-03,Reef # water change,,,,,,,unclear_basis,nitrate 0 ppm,
    13,,,,,,,,,no_heading,ammonia 0 ppm,
    """
  with_tool(() => {
    ran = run_diary(diary, kits)
    expect (ran.exit_code, ran.stdout) == (1, "{header_with_kit}{output}\n")
    expect_reports(ran, [
      "3: no kit covers this zero",
      "4: no kit covers this zero",
      "8: no kit covers this zero",
      "11: unclear",
      "13: this reading isn't under",
    ])
  })
}

test "ditto marks don't hide a kit" with scenarios {
  lines = [
    "kit,label,unit,lowest,tank,since,note",
    `API,ammonia,ppm,0.25,,2026-01-01,"from the shop, the ""blue"" box"`,
    `API,NO3,ppm,5,,2026-01-01,"`,
    `Hach,NO3-N,mg/L,0.5,,2027-01-01,"`,
  ]
  with_tool(() => {
    ran = run_diary("2027-01-03 Reef\n  nitrate 10\n", kits: "{lines.join("\n")}\n")
    expect is_refusal(ran, "k.csv:3: a cell runs over more than one line")
  })
}

test "ditto marks don't hide a factor" with scenarios {
  lines = ["{factor_columns},note", `pH,,1,pH,,"`, `KH,dKH,1,KH,dKH,"`]
  with_tool(() => {
    ran = run_diary("2027-01-03 Reef\n  KH 4 dKH\n", factors: lines.join("\n"))
    expect is_refusal(ran, "f.csv:2: a cell runs over more than one line")
  })
}

test "nitrogen in Nmg/L isn't converted as the ion" with scenarios {
  factors = """
    label,unit,multiply_by,to_label,to_unit
    NO3,ppm,1,NO3,mg/L
    NO3-N,Nmg/L,4.427,NO3,mg/L
    """
  diary = """
    2027-01-03 Reef
      NO3 10 Nmg/L
      nitrate 10 Nmg/L
    2025-12-31 Reef
      NO3-N 10 Nmg/L
      NO3 10 ng/L
    """
  output = """
    2,2027-01-03,Reef,,,,,,,unclear_basis,NO3 10 Nmg/L,
    3,2027-01-03,Reef,,,,,,,unclear_basis,nitrate 10 Nmg/L,
    5,2025-12-31,Reef,NO3,exact,44.27,,,mg/L,,NO3-N 10 Nmg/L,
    6,2025-12-31,Reef,,,,,,,no_factor,NO3 10 ng/L,
    """
  kits = "{kit_columns}\nAPI,NO3,ppm,5,,2026-01-01\n"
  with_tool(() => {
    ran = run_diary(diary, kits, factors)
    expect (ran.exit_code, ran.stdout) == (1, "{header_with_kit}{output}\n")
    expect_reports(ran, ["2: unclear", "3: unclear", "6: the table has no factor"])
    expect is_refusal(run_diary(diary, kits, "{factors}\nNO3,nmg/l,1,NO3,mg/L"), "f.csv:4: ")
  })
}

test "a wrong factor isn't let through by the signs around a unit's basis" with scenarios {
  (rows, reading) = each(
    ("NO3,mg/L,1,NO3,mg/L\nNO3,mgNO₃⁻/L,4.427,NO3,mg/L", "NO3 10 mgNO₃⁻/L"),
    ("NO3-N,mgL-1,1,NO3-N,mg/L\nNO3-N,mgNL-1,4.427,NO3-N,mg/L", "NO3-N 10 mgNL-1"),
  )
  with_tool(() => {
    ran = run_diary("2027-01-03 Reef\n  {reading}\n", factors: table_of(rows))
    expect is_refusal(ran, "f.csv:3: ")
  })
}

test "a sound factor isn't refused for the signs around a unit's basis" with scenarios {
  rows = """
    NO3,mgL-1,1,NO3,mg/L
    NO3-N,mgNL-1,4.427,NO3,mg/L
    NO3-N,mg[N]/L,4.427,NO3,mg/L
    NO3-N,mg–N/L,4.427,NO3,mg/L
    NO3-N,mgNO₃⁻-N/L,4.427,NO3,mg/L
    NO3-N,mg/L-as-N,4.427,NO3,mg/L
    NO3,mg/L[NO3],1,NO3,mg/L
    """
  diary = """
    2027-01-03 Reef
      NO3-N 10 mgNL-1
      NO3-N 10 mg[N]/L
      NO3-N <0.5 mg–N/L
      NO3-N 1-2 mgNO₃⁻-N/L
      NO3-N 10 mg/L-as-N
      NO3 10 mg/L[NO3]
    """
  output = """
    2,2027-01-03,Reef,NO3,exact,44.27,,,mg/L,,NO3-N 10 mgNL-1
    3,2027-01-03,Reef,NO3,exact,44.27,,,mg/L,,NO3-N 10 mg[N]/L
    4,2027-01-03,Reef,NO3,below,,,2.2135,mg/L,,NO3-N <0.5 mg–N/L
    5,2027-01-03,Reef,NO3,range,,4.427,8.854,mg/L,,NO3-N 1-2 mgNO₃⁻-N/L
    6,2027-01-03,Reef,NO3,exact,44.27,,,mg/L,,NO3-N 10 mg/L-as-N
    7,2027-01-03,Reef,NO3,exact,10,,,mg/L,,NO3 10 mg/L[NO3]
    """
  with_tool(() => {
    expect run_diary(diary, factors: table_of(rows))
      == CommandResult { stdout: "{header}{output}\n" }
  })
}
