// The command with --kits.
import server/scenarios { CommandResult, run_command }
import ../kit_model { KitModel, KitPlan }
import ../main { with_tool }
import ./helpers {
  expect_reports, header, header_with_kit, is_refusal, kit_columns, refusal, reported_lines,
  run_diary, table_of,
}

test "a reading uses the kit that was in use on its date" with scenarios {
  kits = """
    kit,label,unit,lowest,tank,since
    Hach,NO3-N,mg/L,0.5,,2027-01-01
    API,NO3,ppm,5,,2026-01-01
    API,ammonia,ppm,0.25,,2026-01-01
    """
  diary = """
    2027-01-01 Reef
      nitrate 10
      ammonia 0
      pH 8.1
    2026-12-31 Reef
      Nitrates: 10-20 ppm
      ammonia ND
    2025-12-31 Reef
      nitrate 10 ppm
      ammonia 0 ppm
    """
  output = """
    2,2027-01-01,Reef,NO3,exact,44.27,,,mg/L,,nitrate 10,Hach
    3,2027-01-01,Reef,ammonia,below,,,0.25,mg/L,,ammonia 0,API
    4,2027-01-01,Reef,pH,exact,8.1,,,,,pH 8.1,
    6,2026-12-31,Reef,NO3,range,,10,20,mg/L,,Nitrates: 10-20 ppm,API
    7,2026-12-31,Reef,ammonia,below,,,0.25,mg/L,,ammonia ND,API
    9,2025-12-31,Reef,,,,,,,unclear_basis,nitrate 10 ppm,
    10,2025-12-31,Reef,,,,,,,unknown_kit,ammonia 0 ppm,
    """
  with_tool(() => {
    ran = run_diary(diary, kits)
    expect (ran.exit_code, ran.stdout) == (1, "{header_with_kit}{output}\n")
    expect_reports(ran, ["9: unclear nitrate basis (write", "10: no kit covers this zero"])
  })
}

test "a reading uses its tank's kit, or the one that it names" with scenarios {
  kits = """
    kit,label,unit,lowest,tank,since,note
    API,NO3,ppm,5,Living room,2026-01-01,
    API,NO3,ppm,5,Reef,2026-01-01,
    Hach,NO3-N,mg/L,0.5,Reef,2027-01-01,a present
    """
  diary = """
    2027-01-03 living  ROOM
      nitrate 10
      nitrate 10 [hach] # to compare
    2027-01-03 Reef
      nitrate 10 # [API]
      nitrate 2 [API]
      nitrate 10 [Salifert]
      ammonia 1 ppm [API]
    2027-01-03 Pond
      nitrate 10 ppm
      NO3 2 ppm
    """
  output = """
    2,2027-01-03,living ROOM,NO3,exact,10,,,mg/L,,nitrate 10,API
    3,2027-01-03,living ROOM,NO3,exact,44.27,,,mg/L,,nitrate 10 [hach] # to compare,Hach
    5,2027-01-03,Reef,NO3,exact,44.27,,,mg/L,,nitrate 10 # [API],Hach
    6,2027-01-03,Reef,NO3,below,,,5,mg/L,,nitrate 2 [API],API
    7,2027-01-03,Reef,,,,,,,unknown_kit,nitrate 10 [Salifert],
    8,2027-01-03,Reef,,,,,,,unknown_kit,ammonia 1 ppm [API],
    10,2027-01-03,Pond,,,,,,,unclear_basis,nitrate 10 ppm,
    11,2027-01-03,Pond,NO3,exact,2,,,mg/L,,NO3 2 ppm,
    """
  with_tool(() => {
    ran = run_diary(diary, kits)
    expect (ran.exit_code, ran.stdout) == (1, "{header_with_kit}{output}\n")
    expect_reports(ran, ["7: no kit of this name", "8: no kit of this name", "10: unclear"])
  })
}

test "neither a comment nor a heading names a kit or a basis" with scenarios {
  rows = """
    NO3,ppm,1,NO3,mg/L
    NO3-N,ppm,4.427,NO3,mg/L
    Nd,ppb,1,Nd,ppb
    """
  kits = """
    kit,label,unit,lowest,tank,since
    Api,NO3,ppm,5,,
    API,NO3,ppm,5,,2026-01-01
    Hach,NO3-N,ppm,0.5,,
    lab,Nd,ppb,0.1,,2026-01-01
    """
  diary = """
    2027-01-03 Reef
      nitrate 10 # as N
      nitrate 10 [api]
      nitrate ND [Hach]
      Nd 5 ppb
      Nd ND
      nitrate ND gpg [none]
    2027-01-04 Reef [Hach]
      nitrate 10
    """
  output = """
    2,2027-01-03,Reef,NO3,exact,10,,,mg/L,,nitrate 10 # as N,API
    3,2027-01-03,Reef,NO3,exact,10,,,mg/L,,nitrate 10 [api],Api
    4,2027-01-03,Reef,NO3,below,,,2.22,mg/L,,nitrate ND [Hach],Hach
    5,2027-01-03,Reef,Nd,exact,5,,,ppb,,Nd 5 ppb,lab
    6,2027-01-03,Reef,Nd,below,,,0.1,ppb,,Nd ND,lab
    7,2027-01-03,Reef,,,,,,,unknown_kit,nitrate ND gpg [none],
    9,2027-01-04,Reef [Hach],NO3,exact,10,,,mg/L,,nitrate 10,API
    """
  with_tool(() => {
    ran = run_diary(diary, kits, table_of(rows), options: "--decimals 02")
    expect (ran.exit_code, ran.stdout) == (1, "{header_with_kit}{output}\n")
    expect_reports(ran, ["7: no kit of this name"])
  })
}

test "a date ends an entry even in a kit's name" with scenarios {
  kits = "{kit_columns}\nlot-2026-12-01,pH,,,,2026-12-01"
  diary = "2027-01-03 Reef\n pH 8\n pH 7 [lot-2026-12-01]\n pH 6"
  output = """
    2,2027-01-03,Reef,pH,exact,8,,,,,pH 8,lot-2026-12-01
    3,,,,,,,,,bad_heading,pH 7 [lot-2026-12-01],
    4,,,,,,,,,no_heading,pH 6,
    """
  with_tool(() => {
    ran = run_diary(diary, kits)
    expect (ran.exit_code, ran.stdout) == (1, "{header_with_kit}{output}\n")
    expect_reports(ran, ["3: expected a date", "4: this reading"])
  })
}

test "a kit's limit turns ND and smaller numbers into bounds" with scenarios {
  kits = """
    kit,label,unit,lowest,tank,since
    Hach,NO3-N,mg/L,0.5,,2027-01-01
    shop,NO3,ppm,,,
    """
  diary = """
    2027-01-03 Reef
      nitrate 0.499
      nitrate 0.5
      nitrate nd mg/L as N
      nitrate <0.2
      nitrate 0-0.4
      nitrate >10
      nitrate 0 [shop]
      nitrate ND [shop]
      ammonia ND ppm
    """
  output = """
    2,2027-01-03,Reef,NO3,below,,,2.2135,mg/L,,nitrate 0.499,Hach
    3,2027-01-03,Reef,NO3,exact,2.2135,,,mg/L,,nitrate 0.5,Hach
    4,2027-01-03,Reef,NO3,below,,,2.2135,mg/L,,nitrate nd mg/L as N,Hach
    5,2027-01-03,Reef,NO3,below,,,0.8854,mg/L,,nitrate <0.2,Hach
    6,2027-01-03,Reef,NO3,range,,0,1.7708,mg/L,,nitrate 0-0.4,Hach
    7,2027-01-03,Reef,NO3,above,,44.27,,mg/L,,nitrate >10,Hach
    8,2027-01-03,Reef,NO3,exact,0,,,mg/L,,nitrate 0 [shop],shop
    9,2027-01-03,Reef,,,,,,,bad_reading,nitrate ND [shop],
    10,2027-01-03,Reef,,,,,,,bad_reading,ammonia ND ppm,
    """
  with_tool(() => {
    ran = run_diary(diary, kits)
    expect (ran.exit_code, ran.stdout) == (1, "{header_with_kit}{output}\n")
    expect_reports(ran, ["9: ND needs a detection limit", "10: expected a value"])
  })
}

test "a zero that no kit covers is reported, if its test has a limit" with scenarios {
  kits = """
    kit,label,unit,lowest,tank,since
    Hach,NO3-N,mg/L,0.5,Reef,2026-01-01
    API,NO2,ppm,0.25,,2026-01-01
    API,ammonia,ppm,0.25,,
    shop,NO3,ppm,,,
    shop,PO4,ppb,,,
    """
  diary = """
    2027-01-03 Reef
      NO3-N 0 mg/L
      NO2-N 0.0 ppm
      ammonia 0 ppm
      nitrate 0 [shop]
      PO4 0 ppb
    2027-01-03 Reef # water change
      NO3-N 0 mg/L
      NO3-N 0.2 mg/L
      NO3 0-5 ppm
      nitrate 0 ppm
    # 2027-01-04 Pond
      ammonia 0 ppm
    """
  output = """
    2,2027-01-03,Reef,NO3,below,,,2.2135,mg/L,,NO3-N 0 mg/L,Hach
    3,2027-01-03,Reef,,,,,,,unknown_kit,NO2-N 0.0 ppm,
    4,2027-01-03,Reef,,,,,,,unknown_kit,ammonia 0 ppm,
    5,2027-01-03,Reef,NO3,exact,0,,,mg/L,,nitrate 0 [shop],shop
    6,2027-01-03,Reef,PO4,exact,0,,,mg/L,,PO4 0 ppb,
    8,2027-01-03,Reef # water change,,,,,,,unknown_kit,NO3-N 0 mg/L,
    9,2027-01-03,Reef # water change,NO3,exact,0.8854,,,mg/L,,NO3-N 0.2 mg/L,
    10,2027-01-03,Reef # water change,NO3,range,,0,5,mg/L,,NO3 0-5 ppm,
    11,2027-01-03,Reef # water change,,,,,,,unclear_basis,nitrate 0 ppm,
    13,,,,,,,,,no_heading,ammonia 0 ppm,
    """
  with_tool(() => {
    ran = run_diary(diary, kits)
    expect (ran.exit_code, ran.stdout) == (1, "{header_with_kit}{output}\n")
    expect_reports(ran, [
      "3: no kit covers this zero",
      "4: no kit covers this zero",
      "8: no kit covers this zero",
      "11: unclear",
      "13: this reading isn't under",
    ])
  })
}

test "a reading that doesn't fit its kit is reported" with scenarios {
  kits = """
    kit,label,unit,lowest,tank,since
    API,NO3,ppm,5,,2026-01-01
    Hach,NO3-N,mg/L,0.5,,
    """
  diary = """
    2027-01-03 Reef
      NO3-N 10 mg/L
      nitrate 10 mg-N/L
      NO3 10 mg/L [Hach]
      NO3 (N) 10 mg/L [Hach]
      NO3-N 10 [Hach]
      NO3 3 mg/L
      nitrate 9000 ppb
      nitrate 1 gpg
    # 2027-01-04 Pond
      nitrate 10 [API]
    """
  output = """
    2,2027-01-03,Reef,,,,,,,unclear_basis,NO3-N 10 mg/L,
    3,2027-01-03,Reef,,,,,,,unclear_basis,nitrate 10 mg-N/L,
    4,2027-01-03,Reef,,,,,,,unclear_basis,NO3 10 mg/L [Hach],
    5,2027-01-03,Reef,,,,,,,unclear_basis,NO3 (N) 10 mg/L [Hach],
    6,2027-01-03,Reef,NO3,exact,44.27,,,mg/L,,NO3-N 10 [Hach],Hach
    7,2027-01-03,Reef,NO3,below,,,5,mg/L,,NO3 3 mg/L,API
    8,2027-01-03,Reef,,,,,,,wrong_unit,nitrate 9000 ppb,
    9,2027-01-03,Reef,,,,,,,no_factor,nitrate 1 gpg,
    11,,,,,,,,,no_heading,nitrate 10 [API],
    """
  with_tool(() => {
    ran = run_diary(diary, kits)
    expect (ran.exit_code, ran.stdout) == (1, "{header_with_kit}{output}\n")
    expect_reports(ran, [
      "2: unclear nitrate basis (this reading's kit",
      "3: unclear",
      "4: unclear",
      "5: unclear nitrate basis (write",
      "8: this unit has another factor",
      "9: the table has no factor",
      "11: this reading isn't under",
    ])
  })
}

test "kits that can't be used are refused with their file and line" with scenarios {
  (rows, line) = each(
    (
      "API,NO3,ppm,5,,2026-01-01\nAPI,ammonia,ppm,0.25,Reef,2026-01-01\nHach,NO3-N,mg/L,0.5,Reef,2027-01-01",
      4,
    ),
    ("API,NO3,ppm,5,Reef,2027-01-01\nHach,NO3-N,mg/L,0.5,reef,2027-01-01", 3),
    ("API,nitrate,ppm,5,,2026-01-01", 2),
  )
  with_tool(() => {
    ran = run_diary("2027-01-03 Reef\n  nitrate 10\n", kits: "{kit_columns}\n{rows}\n")
    expect is_refusal(ran, "k.csv:{line}: ")
    expect run_command("-f factors.csv --kits x diary.txt") == refusal("x: no such file or folder")
  })
}

test "ditto marks don't hide a kit" with scenarios {
  lines = [
    "kit,label,unit,lowest,tank,since,note",
    `API,ammonia,ppm,0.25,,2026-01-01,"from the shop, the ""blue"" box"`,
    `API,NO3,ppm,5,,2026-01-01,"`,
    `Hach,NO3-N,mg/L,0.5,,2027-01-01,"`,
  ]
  with_tool(() => {
    ran = run_diary("2027-01-03 Reef\n  nitrate 10\n", kits: "{lines.join("\n")}\n")
    expect is_refusal(ran, "k.csv:3: a cell runs over more than one line")
  })
}

test "a file with no kits in it still adds the column" with scenarios {
  output = "2,2027-01-03,Reef,pH,exact,8,,,,,pH 8,\n3,2027-01-03,Reef,,,,,,,unknown_kit,pH 8 [API],"
  with_tool(() => {
    ran = run_diary("2027-01-03 Reef\n pH 8\n pH 8 [API]", kits: kit_columns)
    expect (ran.exit_code, ran.stdout) == (1, "{header_with_kit}{output}\n")
    expect_reports(ran, ["3: no kit"])
  })
}

test "a diary with no readings still has the kit column" with scenarios {
  with_tool(() => {
    expect run_diary("# Nothing yet.\n", kits: "{kit_columns}\n", options: "-")
      == CommandResult { stdout: header_with_kit }
  })
}

test "without --kits, a reading can't name a kit or say ND" with scenarios {
  diary = """
    2027-01-03 Reef
      nitrate 10 ppm
      NO3 10 ppm [API]
      NO3 ND ppm
      ammonia 0 ppm
    """
  output = """
    2,2027-01-03,Reef,,,,,,,unclear_basis,nitrate 10 ppm
    3,2027-01-03,Reef,,,,,,,bad_reading,NO3 10 ppm [API]
    4,2027-01-03,Reef,,,,,,,bad_reading,NO3 ND ppm
    5,2027-01-03,Reef,ammonia,exact,0,,,mg/L,,ammonia 0 ppm
    """
  with_tool(() => {
    ran = run_diary(diary)
    expect (ran.exit_code, ran.stdout) == (1, "{header}{output}\n")
    expect ran.stderr.contains("input:3: expected only a unit")
  })
}

test "the command matches the model of kits" (plan: KitPlan) with scenarios {
  expected = KitModel(plan)
  with_tool(() => {
    ran = run_diary(expected.diary, expected.kits, expected.factors)
    expect ran.stdout.replace("\"", "") == expected.csv
    expect reported_lines(ran) == expected.reported_lines
    expect ran.exit_code == if expected.reported_lines.is_empty() { 0 } else { 1 }

    for (row, line) in expected.faulty_rows {
      kits = "{expected.kits.lines()[..line - 1].join("\n")}\n{row}"
      expect is_refusal(run_diary("", kits, expected.factors), "k.csv:{line}: ")
    }
  })
}
