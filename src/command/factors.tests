// Which tables of factors the command accepts, and how it converts by them.
import server/scenarios { CommandResult }
import ../main { with_tool }
import ./helpers {
  expect_reports, factor_columns, header, header_with_kit, is_refusal, kit_columns, run_diary,
  table_of,
}

test "nitrogen isn't turned into the ion by a factor that nothing checks" with scenarios {
  (rows, reading, line) = each(
    ("NO3,ppm,1,NO3,mg/L\nNO3-N,,1,NO3,mg/L", "NO3-N 10", 3),
    ("NO3-N,mg/dm3,1,NO3,mg/L", "NO3-N 10 mg/dm3", 2),
    ("NO3-N,ppm,1,NO3,", "NO3-N 10 ppm", 2),
    ("NO3-N,ppm,1,NO3,mg/dm3\nNO3-N,mg/L,1,NO3,mg/dm3", "NO3-N 10 ppm", 2),
  )
  with_tool(() => {
    ran = run_diary("2027-01-03 Reef\n  {reading}\n", factors: table_of(rows))
    expect is_refusal(ran, "f.csv:{line}: ")
  })
}

test "a row in unknown units may come before its companion" with scenarios {
  rows = "NO3-N,,4.427,NO3,mg/L\nNO3,gpg,17.1,NO3,mg/L\nNO3,,1,NO3,mg/L\ntemp,F,1,temp,°F"
  diary = "2027-01-03 Reef\n  NO3-N 10\n  NO3-N <0.5\n  NO3 1-2 gpg\n  temp 78F\n"
  output = """
    2,2027-01-03,Reef,NO3,exact,44.27,,,mg/L,,NO3-N 10
    3,2027-01-03,Reef,NO3,below,,,2.2135,mg/L,,NO3-N <0.5
    4,2027-01-03,Reef,NO3,range,,17.1,34.2,mg/L,,NO3 1-2 gpg
    5,2027-01-03,Reef,temp,exact,78,,,°F,,temp 78F
    """
  with_tool(() => {
    expect run_diary(diary, factors: table_of(rows))
      == CommandResult { stdout: "{header}{output}\n" }
  })
}

test "µeq/L and nM count moles" with scenarios {
  output = """
    2,2027-01-03,Reef,NO3,exact,10,,,µeq/L,,NO3-N 10 µeq/L
    3,2027-01-03,Reef,NO3,exact,142.78,,,µeq/L,,NO3-N 2 ppm
    """
  with_tool(() => {
    rows = "NO3-N,µeq/L,1,NO3,µeq/L\nNO3-N,ppm,71.39,NO3,µeq/L"
    expect run_diary("2027-01-03 Reef\n  NO3-N 10 µeq/L\n  NO3-N 2 ppm\n", factors: table_of(rows))
      == CommandResult { stdout: "{header}{output}\n" }
    expect run_diary("2027-01-03 Reef\n  NO3-N 10 nM\n", factors: table_of("NO3-N,nM,1,NO3,nM"))
      == CommandResult { stdout: "{header}2,2027-01-03,Reef,NO3,exact,10,,,nM,,NO3-N 10 nM\n" }
  })
}

test "nitrogen in Nmg/L isn't converted as the ion" with scenarios {
  factors = """
    label,unit,multiply_by,to_label,to_unit
    NO3,ppm,1,NO3,mg/L
    NO3-N,Nmg/L,4.427,NO3,mg/L
    """
  diary = """
    2027-01-03 Reef
      NO3 10 Nmg/L
      nitrate 10 Nmg/L
    2025-12-31 Reef
      NO3-N 10 Nmg/L
      NO3 10 ng/L
    """
  output = """
    2,2027-01-03,Reef,,,,,,,unclear_basis,NO3 10 Nmg/L,
    3,2027-01-03,Reef,,,,,,,unclear_basis,nitrate 10 Nmg/L,
    5,2025-12-31,Reef,NO3,exact,44.27,,,mg/L,,NO3-N 10 Nmg/L,
    6,2025-12-31,Reef,,,,,,,no_factor,NO3 10 ng/L,
    """
  kits = "{kit_columns}\nAPI,NO3,ppm,5,,2026-01-01\n"
  with_tool(() => {
    ran = run_diary(diary, kits, factors)
    expect (ran.exit_code, ran.stdout) == (1, "{header_with_kit}{output}\n")
    expect_reports(ran, ["2: unclear", "3: unclear", "6: the table has no factor"])
    expect is_refusal(run_diary(diary, kits, "{factors}\nNO3,nmg/l,1,NO3,mg/L"), "f.csv:4: ")
  })
}

test "a wrong factor isn't let through by the signs around a unit's basis" with scenarios {
  (rows, reading) = each(
    ("NO3,mg/L,1,NO3,mg/L\nNO3,mgNO₃⁻/L,4.427,NO3,mg/L", "NO3 10 mgNO₃⁻/L"),
    ("NO3-N,mgL-1,1,NO3-N,mg/L\nNO3-N,mgNL-1,4.427,NO3-N,mg/L", "NO3-N 10 mgNL-1"),
  )
  with_tool(() => {
    ran = run_diary("2027-01-03 Reef\n  {reading}\n", factors: table_of(rows))
    expect is_refusal(ran, "f.csv:3: ")
  })
}

test "a sound factor isn't refused for the signs around a unit's basis" with scenarios {
  rows = """
    NO3,mgL-1,1,NO3,mg/L
    NO3-N,mgNL-1,4.427,NO3,mg/L
    NO3-N,mg[N]/L,4.427,NO3,mg/L
    NO3-N,mg–N/L,4.427,NO3,mg/L
    NO3-N,mgNO₃⁻-N/L,4.427,NO3,mg/L
    NO3-N,mg/L-as-N,4.427,NO3,mg/L
    NO3,mg/L[NO3],1,NO3,mg/L
    """
  diary = """
    2027-01-03 Reef
      NO3-N 10 mgNL-1
      NO3-N 10 mg[N]/L
      NO3-N <0.5 mg–N/L
      NO3-N 1-2 mgNO₃⁻-N/L
      NO3-N 10 mg/L-as-N
      NO3 10 mg/L[NO3]
    """
  output = """
    2,2027-01-03,Reef,NO3,exact,44.27,,,mg/L,,NO3-N 10 mgNL-1
    3,2027-01-03,Reef,NO3,exact,44.27,,,mg/L,,NO3-N 10 mg[N]/L
    4,2027-01-03,Reef,NO3,below,,,2.2135,mg/L,,NO3-N <0.5 mg–N/L
    5,2027-01-03,Reef,NO3,range,,4.427,8.854,mg/L,,NO3-N 1-2 mgNO₃⁻-N/L
    6,2027-01-03,Reef,NO3,exact,44.27,,,mg/L,,NO3-N 10 mg/L-as-N
    7,2027-01-03,Reef,NO3,exact,10,,,mg/L,,NO3 10 mg/L[NO3]
    """
  with_tool(() => {
    expect run_diary(diary, factors: table_of(rows))
      == CommandResult { stdout: "{header}{output}\n" }
  })
}

test "Fahrenheit isn't converted to Celsius by a factor" with scenarios {
  with_tool(() => {
    rows = "temp,°C,1,temp,°C\ntemp,°F,0.5556,temp,°C"
    ran = run_diary("2027-01-03 Reef\n  temp 78 °F\n", factors: table_of(rows))
    expect is_refusal(ran, "f.csv:3: ")
  })
}

test "ditto marks don't hide a factor" with scenarios {
  lines = ["{factor_columns},note", `pH,,1,pH,,"`, `KH,dKH,1,KH,dKH,"`]
  with_tool(() => {
    ran = run_diary("2027-01-03 Reef\n  KH 4 dKH\n", factors: lines.join("\n"))
    expect is_refusal(ran, "f.csv:2: a cell runs over more than one line")
  })
}
